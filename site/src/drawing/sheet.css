.sheet { position: relative; min-height: 0; background: var(--paper); }
svg { position: absolute; inset: 0; width: 100%; height: 100%; user-select: none; touch-action: none; }
