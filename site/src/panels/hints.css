.hints { display: grid; gap: 0.5rem; margin-top: -0.5rem; font-size: 0.85rem; }
.segmented button { min-width: 2.2rem; }
