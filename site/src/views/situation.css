.situation { display: grid; gap: 0.3rem; padding: 0.6rem 0.9rem; border-radius: 8px; background: color-mix(in srgb, var(--own) 6%, var(--sheet)); }
dl { display: grid; grid-template-columns: repeat(2, minmax(0, 1fr)); gap: 0.1rem 1rem; margin: 0; font-size: 0.85rem; }
dt { color: var(--muted-foreground); font-weight: 400; }
dd { margin: 0; }
