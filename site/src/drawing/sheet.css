.sheet { position: relative; min-height: 0; background: var(--paper); }
.drawing { position: absolute; inset: 0; width: 100%; height: 100%; user-select: none; touch-action: none; }
.drawing:focus { outline: none; }
.drawing:focus-visible { outline: 2px solid var(--ring); outline-offset: -2px; }

.controls {
  position: absolute;
  inset: 0.6rem 0.6rem auto;
  display: flex;
  flex-wrap: wrap-reverse;
  justify-content: space-between;
  align-items: center;
  gap: 0.4rem;
  font-size: 0.8rem;
  pointer-events: none;
}

.controls > * {
  margin: 0;
  border: 1px solid var(--border);
  border-radius: var(--radius);
  background: var(--background);
}

.controls p { padding: 0.35rem 0.7rem; color: var(--muted-foreground); }
.controls b { color: var(--foreground); }

.tools { display: flex; align-items: center; padding: 0.15rem 0.2rem 0.15rem 0.6rem; pointer-events: auto; }
.tools label { margin-right: 0.5rem; font-size: inherit; }

@media (width < 40rem) {
  .controls { justify-content: end; }
  .controls p { display: none; }
}
