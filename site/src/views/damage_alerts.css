.damage {
  display: flex;
  flex-wrap: wrap;
  align-items: center;
  gap: 0.5rem 1.5rem;
  padding-inline: max(clamp(0.9rem, 3vw, 2rem), 50% - 38rem);
  border-bottom: 1px solid var(--border);
  border-radius: 0;
}

.damage p { flex: 1 1 24rem; margin: 0; }
