.spots { pointer-events: none; }
.clean { fill: var(--good); stroke: var(--paper); }
.warned { fill: var(--caution); opacity: 0.55; }
