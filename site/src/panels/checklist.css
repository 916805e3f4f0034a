.verdict {
  display: flex;
  align-items: center;
  gap: 0.6rem;
  margin: 0;
  padding: 0.7rem 0.9rem;
  border-radius: var(--radius);
  background: color-mix(in srgb, var(--tone) 12%, transparent);
  color: var(--tone);
  font-size: 1.1rem;
  font-weight: 650;
}

.findings { display: grid; gap: 0.7rem; margin: 0; padding: 0; list-style: none; }
.findings li { display: flex; align-items: start; gap: 0.6rem; margin: 0; }
.findings div { flex: 1; }
.findings strong { font-weight: 600; white-space: pre-wrap; overflow-wrap: anywhere; }
.findings p { margin: 0; color: var(--muted-foreground); font-size: 0.8rem; line-height: 1.4; }

.tone-icon { display: flex; color: var(--tone); }
.findings .tone-icon { padding-top: 0.15rem; }
