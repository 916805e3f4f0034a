.swing, .mechanism { pointer-events: none; }

.echo { fill: var(--leather); fill-opacity: 0.035; stroke: var(--leather); stroke-opacity: 0.13; }
.trace { fill: none; stroke: var(--leather); stroke-width: 2.5; stroke-linecap: round; }
.arc { fill: none; stroke: var(--link); stroke-width: 2; stroke-dasharray: 1 6; stroke-linecap: round; }

.bracket { fill: var(--steel); stroke: var(--steel); stroke-linejoin: round; opacity: 0.55; }
.board { fill: var(--leather); stroke: var(--leather-edge); stroke-width: 2; }
.bar { fill: var(--link); stroke: var(--paper); stroke-width: 1.5; }
.pin { fill: var(--paper); }
.pivot { fill: var(--paper); stroke: var(--link); stroke-width: 3; }
.pivot path { stroke-width: 2; }
