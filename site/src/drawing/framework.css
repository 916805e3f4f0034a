.mounting-area { fill: var(--good); fill-opacity: 0.1; stroke: var(--good); stroke-width: 2; stroke-dasharray: 10 5; }
.solid { fill: var(--steel); stroke: var(--ink); stroke-width: 1.5; }

/* The smallest obstacle can be caught from a little outside its edge. */
.reach { fill: transparent; }

:global(.grip:hover) :is(.mounting-area, .solid) { stroke-width: 3; }
:global(.grip:focus-visible) :is(.mounting-area, .solid) { stroke: var(--ring); stroke-width: 4; }

.obstacle-name {
  fill: var(--ink);
  stroke: var(--paper);
  stroke-width: 4;
  stroke-linejoin: round;
  paint-order: stroke;
  font-size: 17px;
  font-weight: 600;
  text-anchor: middle;
  dominant-baseline: central;
  white-space: pre;
  pointer-events: none;
}
