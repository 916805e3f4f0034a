@import "stet/look";

@palette { color: #0f766e; gray: warm }

/* The drawing's colors, which the panels use too. */
:root {
  --font-size: 14px;
  --paper: light-dark(#fbf8f1, #171a1d);
  --ink: light-dark(#33302a, #dcd8cf);
  --floor: light-dark(#ebe4d5, #22262a);
  --wood: light-dark(#f1e8d6, #24262a);
  --wood-edge: light-dark(#cdbb9b, #484a4c);
  --cushion: light-dark(#e5cfb4, #3f362e);
  --cushion-edge: light-dark(#c2a27d, #66564a);
  --leather: light-dark(#b8672f, #d98a50);
  --leather-edge: light-dark(#82431a, #f3b88c);
  --steel: light-dark(#a7adb3, #666e76);
  --fault: light-dark(#cf2a2a, #ff7b72);
  --caution: light-dark(#a86500, #f2b63c);
  --good: light-dark(#1f7f45, #5fd18b);
}

.link-a { --link: light-dark(#0f766e, #3cc6b7); }
.link-b { --link: light-dark(#4f46b8, #a49dff); }

.app {
  display: grid;
  grid-template: auto minmax(0, 1fr) / 17rem minmax(0, 1fr) 23rem;
  grid-template-areas: "header header header" "inputs bench report";
  height: 100dvh;
}

.app > header {
  grid-area: header;
  display: flex;
  align-items: center;
  gap: 0.25rem;
  padding: 0.5rem 1rem;
  border-bottom: 1px solid var(--border);
}

h1 { display: flex; align-items: center; gap: 0.5rem; margin: 0 auto 0 0; font-size: 1.05rem; }
h1 svg { color: var(--leather); }

.bench { grid-area: bench; display: grid; grid-template: minmax(0, 1fr) auto / minmax(0, 1fr); }

.report, .inputs { display: flex; flex-direction: column; gap: 1.25rem; padding: 1rem; overflow-y: auto; }
.report { grid-area: report; border-left: 1px solid var(--border); }
.inputs { grid-area: inputs; border-right: 1px solid var(--border); }

aside h2 {
  margin: 0 0 0.5rem;
  color: var(--muted-foreground);
  font-size: 0.75rem;
  letter-spacing: 0.06em;
  text-transform: uppercase;
}

.inputs input:is([type="number"], [type="text"]) { width: 100%; min-width: 0; min-height: 1.9rem; padding: 0 0.4rem; }
.inputs input[type="number"] { font-variant-numeric: tabular-nums; text-align: right; appearance: textfield; }
.inputs input::-webkit-inner-spin-button { display: none; }

/* A row of the frame's numbers, each under its word. */
.fields { display: grid; grid-template-columns: repeat(4, minmax(0, 1fr)); gap: 0.2rem 0.3rem; font-size: 0.85rem; }
.fields label { gap: 0.1rem; font-size: inherit; font-weight: 400; }
.fields small { color: var(--muted-foreground); font-size: 0.72rem; text-align: center; }

.tone-good { --tone: var(--good); }
.tone-caution { --tone: var(--caution); }
.tone-fault { --tone: var(--fault); }

dialog.help { width: min(36rem, 100% - 2rem); }
dialog.help ol { display: grid; gap: 0.4rem; padding-left: 1.25rem; }

/* With no room for three columns, the panels go under the drawing, and the page scrolls. */
@media (width < 72rem) {
  .app {
    grid-template-columns: repeat(2, minmax(0, 1fr));
    grid-template-rows: auto max(24rem, min(100dvh - 8rem, 76vw + 10rem)) auto;
    grid-template-areas: "header header" "bench bench" "inputs report";
    height: auto;
  }

  .report, .inputs { border-top: 1px solid var(--border); border-left: 0; }
}

@media (width < 40rem) {
  .app {
    grid-template: auto calc(76vw + 13rem) auto auto / minmax(0, 1fr);
    grid-template-areas: "header" "bench" "report" "inputs";
  }

  .app > header { flex-wrap: wrap; justify-content: end; row-gap: 0; padding-bottom: 0.25rem; }
  h1 { width: 100%; }
  .inputs { border-right: 0; }
}
