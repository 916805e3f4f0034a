.mark, .caption, .lock { pointer-events: none; }

.mark, .caption { color: var(--caution); }
.mark.strike, .caption.strike { color: var(--fault); }
.mark :is(circle, path) { fill: currentColor; fill-opacity: 0.14; stroke: currentColor; stroke-width: 2.5; }
.mark.stiff circle { stroke-dasharray: 5 4; }
.mark.now :is(circle, path) { fill-opacity: 0.55; stroke-width: 4; }

.caption {
  fill: currentColor;
  stroke: var(--paper);
  stroke-width: 5;
  stroke-linejoin: round;
  paint-order: stroke;
  font-size: 17px;
  font-weight: 700;
  text-anchor: middle;
  dominant-baseline: central;
}

.lock { color: var(--muted-foreground); opacity: 0.7; }
.lock.met { color: var(--fault); opacity: 1; }
.lock path { fill: none; stroke: currentColor; stroke-width: 1.8; }
.skeleton { stroke-dasharray: 9 4 2 4; }
.padlock circle { fill: var(--paper); stroke: currentColor; stroke-width: 1.5; }
.padlock rect { fill: currentColor; }
