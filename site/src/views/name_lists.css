aside { display: grid; gap: 1.6rem; }
ul { display: flex; flex-wrap: wrap; gap: 0.4rem; margin: 0.5rem 0 0; padding: 0; list-style: none; }
li { display: flex; flex-wrap: wrap; align-items: baseline; gap: 0 0.5rem; width: 100%; margin: 0; }
.person-list li { width: auto; }
li button { height: auto; font: 1rem var(--font-heading); white-space: normal; }
