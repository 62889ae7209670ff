.advice h2 { font-size: 1.8rem; }
section { display: grid; gap: 0.5rem; padding-top: 1rem; border-top: 1px solid var(--border); }
.advice .kicker { color: var(--tone); }
ol, ul { display: grid; gap: 0.6rem; margin: 0; }
ol { padding: 0; list-style: none; counter-reset: job; }
ul { gap: 0.3rem; padding-left: 1.1rem; }
li { margin: 0; }
li button { font: 1.15rem/1.35 var(--font-heading); text-align: start; }
li button:hover { text-decoration: underline; }
.to-cut button { color: var(--muted-foreground); text-decoration: line-through; }

.to-write li {
  position: relative;
  padding: 0.7rem 1rem 0.7rem 3rem;
  border-radius: 8px;
  background: color-mix(in srgb, var(--tone) 6%, var(--sheet));
  counter-increment: job;
}

.to-write li::before {
  content: counter(job);
  position: absolute;
  left: 1rem;
  color: var(--tone);
  font: 1.7rem/1 var(--font-heading);
}
