.timeline {
  display: grid;
  grid-template: 2.9rem repeat(3, 1.7rem) / 7rem minmax(0, 1fr) 3.75rem;
  align-items: center;
  gap: 0.25rem 0.75rem;
  padding: 0.5rem 1rem 0.75rem;
  border-top: 1px solid var(--border);
  font-size: 0.8rem;
}

.timeline > p { grid-area: 1 / 1 / -1 / -1; text-align: center; }

/* The slider's thumb stops half its width short of each end, so the charts are inset to match. */
.track { position: relative; align-self: stretch; margin-inline: 8px; }
.track input { position: absolute; bottom: 0; left: -8px; width: calc(100% + 16px); max-width: none; height: 1.4rem; margin: 0; }
.lane { width: calc(100% - 16px); height: 100%; margin-inline: 8px; border-radius: 3px; background: var(--paper); }

.stop {
  position: absolute;
  top: 0;
  display: grid;
  place-content: center;
  width: 1.45rem;
  height: 1.45rem;
  translate: -50%;
  border: 1px solid var(--border);
  border-radius: 50%;
  background: var(--paper);
  font-size: 0.75rem;
  font-weight: 600;
}

.stop:hover { border-color: var(--ink); }

.lane path { vector-effect: non-scaling-stroke; }
.area { fill: var(--steel); fill-opacity: 0.4; }
.low { fill: var(--caution); opacity: 0.3; }
.limit { stroke: var(--caution); stroke-dasharray: 3 3; }
.cursor { stroke: var(--ink); stroke-width: 1.5; }

.reading { text-align: right; font-variant-numeric: tabular-nums; font-weight: 600; white-space: nowrap; }
.is-low { color: var(--caution); }
