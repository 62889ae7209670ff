b { color: var(--tone); }
