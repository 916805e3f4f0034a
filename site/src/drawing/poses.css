.ghost { fill: var(--paper); fill-opacity: 0.12; stroke: var(--ink); stroke-width: 1.5; stroke-dasharray: 7 5; }
.selected .ghost, :global(.grip:hover) .ghost { stroke-width: 2.5; stroke-dasharray: none; }
.stalk, .plate { fill: none; stroke: var(--ink); stroke-width: 1.2; opacity: 0.4; pointer-events: none; }

circle { fill: var(--paper); stroke: var(--ink); stroke-width: 1.5; }
text { fill: var(--ink); font-size: 17px; font-weight: 700; text-anchor: middle; dominant-baseline: central; }
.selected .number circle { fill: var(--ink); }
.selected .number text { fill: var(--paper); }
.knob path { fill: none; stroke: var(--ink); stroke-width: 1.6; stroke-linecap: round; }
.letter circle { fill: var(--link); stroke: var(--paper); stroke-width: 2.5; }
.letter text { fill: var(--paper); }

/* A handle can be caught from a little outside its edge. */
:global(.grip) circle.reach { fill: var(--link, var(--ink)); fill-opacity: 0; stroke: none; }
:global(.grip:hover) circle.reach { fill-opacity: 0.16; }
:global(.grip:focus-visible) :is(circle.reach, .ghost) { stroke: var(--ring); stroke-width: 4; }

/* The drawing is small on a phone, and a finger isn't. */
@media (width < 40rem) {
  :is(.number, .knob, .letter) > * { scale: 1.6; }
}
