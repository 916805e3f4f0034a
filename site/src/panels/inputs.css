.grid { display: grid; align-items: center; gap: 0.3rem; font-size: 0.85rem; }
.poses, .points { grid-template-columns: 5.1rem repeat(3, minmax(0, 1fr)); }
.grid > small { text-align: center; }
small { color: var(--muted-foreground); font-size: 0.72rem; }

input[type="radio"] { justify-self: center; }

.name { display: flex; justify-content: start; align-items: center; gap: 0.35rem; padding: 0; }

.name b {
  display: grid;
  flex: none;
  place-content: center;
  width: 1.35rem;
  height: 1.35rem;
  border: 1px solid var(--link, var(--ink));
  border-radius: 50%;
  font-size: 0.75rem;
}

.name[aria-pressed="true"] b, .points b { background: var(--link, var(--ink)); color: var(--paper); }

.shop label :global(input[type="number"]) { flex: none; width: 4.5rem; }
.shop label select { flex: none; width: auto; min-height: 1.9rem; padding-block: 0; }
.shop label { display: flex; flex-flow: row; justify-content: space-between; align-items: center; font-size: inherit; font-weight: 400; }
