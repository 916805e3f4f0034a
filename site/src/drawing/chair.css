.fine, .coarse { fill: none; stroke: var(--ink); }
.fine { stroke-width: 0.5; opacity: 0.07; }
.coarse { stroke-width: 1; opacity: 0.11; }

.ground { fill: var(--floor); }
.floor-line { stroke: var(--ink); stroke-width: 2; opacity: 0.6; }
.ruler { fill: var(--muted-foreground); font-size: 15px; text-anchor: middle; }

.leg { fill: var(--wood-edge); }
.panel { fill: var(--wood); stroke: var(--wood-edge); stroke-width: 1.5; }
.cushion { fill: var(--cushion); stroke: var(--cushion-edge); stroke-width: 1.5; }
