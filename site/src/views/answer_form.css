form { display: grid; grid-template-columns: minmax(0, 1fr); gap: 1rem; max-width: none; }
.remedies { display: grid; grid-template-columns: repeat(auto-fit, minmax(11rem, 1fr)); gap: 0.6rem; }

.remedy {
  display: grid;
  align-content: start;
  justify-content: start;
  gap: 0.1rem;
  padding: 0.7rem 0.9rem;
  border: 1px solid var(--border);
  border-radius: 10px;
  text-align: start;
}

.remedy b { display: flex; align-items: center; gap: 0.45rem; color: var(--tone); }
.remedy small { color: var(--muted-foreground); }
.remedy:hover { border-color: var(--tone); }

.remedy[aria-pressed="true"] {
  border-color: var(--tone);
  background: color-mix(in srgb, var(--tone) 8%, var(--sheet));
  box-shadow: inset 0 0 0 1px var(--tone);
}

.verdict { display: flex; flex-wrap: wrap; align-items: center; gap: 0.8rem 1.5rem; }
.verdict > div { flex: 1 1 16rem; }
