.holes { display: grid; grid-template-columns: minmax(0, 1fr); gap: 0.6rem; font-size: 0.85rem; }
.holes h2 { margin: 0; }
.holes :global(:is(td, th)) { height: auto; padding-block: 0.35rem; }

details { margin: 0; padding: 0; border: 0; }
details p { margin: 0.3rem 0 0; color: var(--muted-foreground); font-size: 0.8rem; }
details b { color: var(--foreground); }
