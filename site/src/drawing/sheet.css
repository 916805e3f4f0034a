.sheet { position: relative; min-height: 0; background: var(--paper); }
svg { position: absolute; inset: 0; width: 100%; height: 100%; user-select: none; touch-action: none; }

.layers {
  position: absolute;
  top: 0.6rem;
  right: 0.6rem;
  display: flex;
  gap: 0.9rem;
  padding: 0.4rem 0.7rem;
  border: 1px solid var(--border);
  border-radius: var(--radius);
  background: var(--background);
}

.layers label { font-size: 0.8rem; }
