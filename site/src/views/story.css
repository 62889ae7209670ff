.story { display: grid; grid-template-columns: minmax(0, 1fr) 20rem; align-items: start; gap: 2rem; }
.chapters { display: grid; gap: 1.4rem; }
.chapters section { display: grid; gap: 0.5rem; }
.event { display: grid; flex: 1; grid-template-columns: minmax(0, 1fr) auto; align-items: center; gap: 0.2rem; }
.event > :is(p, div) { grid-column: 1 / -1; }
h3 { font: 1.2rem/1.3 var(--font-heading); }
h3 small { margin-inline-start: 0.4rem; color: var(--muted-foreground); font: 0.8rem var(--font-sans); }
.facts { display: flex; flex-wrap: wrap; gap: 0.3rem; margin: 0.2rem 0; }
.facts .mark { flex: 0 1 auto; white-space: normal; }

@media (max-width: 62rem) {
  .story { grid-template-columns: minmax(0, 1fr); }
}
