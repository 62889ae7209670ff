header { display: flex; flex-wrap: wrap; align-items: center; gap: 0.3rem 0.7rem; }
header .kicker { color: var(--muted-foreground); }
header button { margin-inline-start: auto; }
.scene-card h2 { margin-top: -0.6rem; font-size: 1.8rem; }
.scene-card .summary { margin-top: -0.5rem; font: italic 1.12rem/1.5 var(--font-heading); }
h3 { color: var(--muted-foreground); font: 600 0.8rem/1.7 var(--font-sans); }
.doubt + .doubt { margin-top: -0.6rem; }
.instead { color: var(--tone); font-weight: 600; }
footer { margin-bottom: -0.7rem; padding-top: 0.6rem; border-top: 1px solid var(--border); }
.answer { display: grid; gap: 0.3rem; }
.links ul { margin: 0; padding: 0; list-style: none; }
.link { text-align: start; white-space: normal; }
