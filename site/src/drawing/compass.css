.compass { fill: none; stroke: var(--link); stroke-width: 1.2; pointer-events: none; }
.ring { opacity: 0.35; }
.bisectors { stroke-dasharray: 6 4; }
.place, text { fill: var(--link); stroke: none; }
text { font-size: 15px; font-weight: 600; text-anchor: middle; }
