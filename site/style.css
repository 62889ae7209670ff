@import "stet/look";

@palette { color: #8c2f5b; gray: warm }

:root {
  --font-heading: "Iowan Old Style", "Palatino Linotype", Palatino, Charter, Georgia, "Liberation Serif", serif;
  --font-size: 15px;
  --paper: light-dark(#f8f4ec, #191517);
  --sheet: light-dark(#fffdf9, #231e21);
  --own: light-dark(#6d3bb8, #c7a6ff);
  --lift: 0 1px 2px #3b1d0a10, 0 10px 28px -14px #3b1d0a40;
}

body, .shell, .shell > header { background: var(--paper); }
.shell > header { padding-inline: max(clamp(0.9rem, 3vw, 2rem), 50% - 38rem); }

/* Each mark that a scene can have has a tone, which is the same wherever the scene is drawn. */
.is-as_written { --tone: light-dark(#6b635b, #aaa19b); }
.is-altered { --tone: light-dark(#9c2a62, #f38cba); }
.is-in_doubt { --tone: light-dark(#b45100, #ffab4d); }
.is-waiting { --tone: light-dark(#8a6a12, #d4b768); }
.is-recast { --tone: light-dark(#3c55c4, #9fb0ff); }
.is-supplied { --tone: light-dark(#08738a, #62cde3); }
.is-new_scene { --tone: light-dark(#247a35, #79d88a); }
.is-own, .own.is-as_written { --tone: var(--own); }
.is-dropped { --tone: light-dark(#b3332b, #ff918a); }

.screen {
  display: grid;
  grid-template-columns: minmax(0, 1fr);
  align-content: start;
  gap: 1.5rem;
  width: 100%;
  max-width: 80rem;
  margin: 0 auto;
  padding: 1.6rem clamp(0.9rem, 3vw, 2rem) 4rem;
  overflow-wrap: anywhere;
}

.screen :is(h1, h2, h3, h4, p) { margin: 0; }
.screen h1 { font-size: clamp(1.7rem, 3.4vw, 2.4rem); font-weight: 400; line-height: 1.15; }
.screen h2, dialog h2 { font: 1.5rem/1.2 var(--font-heading); }
.screen > section > h2 { margin-bottom: 0.7rem; }
hgroup { display: grid; gap: 0.3rem; }

.kicker, hgroup > p.kicker {
  color: var(--primary-text);
  font: 600 0.72rem/1.5 var(--font-sans);
  letter-spacing: 0.1em;
  text-transform: uppercase;
}

.lead { max-width: 44rem; color: var(--muted-foreground); font-size: 1.05rem; }

.mark {
  display: inline-block;
  flex: none;
  padding: 0.1rem 0.6rem;
  border-radius: 1rem;
  background: color-mix(in srgb, var(--tone) 11%, var(--sheet));
  color: var(--tone);
  font: 500 0.78rem/1.5 var(--font-sans);
  white-space: nowrap;
}

.leaf {
  display: grid;
  grid-template-columns: minmax(0, 1fr);
  gap: 1rem;
  padding: 1.2rem clamp(1rem, 2.5vw, 1.7rem) 1.5rem;
  border: 1px solid var(--border);
  border-top: 3px solid var(--tone, var(--primary));
  border-radius: 4px 4px 12px 12px;
  background: var(--sheet);
  box-shadow: var(--lift);
}

@media (prefers-reduced-motion: no-preference) {
  .leaf { animation: arrive 0.25s ease-out; }
}

@keyframes arrive { from { opacity: 0.3; translate: 0 6px; } }

.doubt, .particulars {
  display: grid;
  grid-template-columns: 1.1fr 1fr 1.5fr;
  gap: 0.4rem 1rem;
  margin: 0;
  padding: 0.65rem 0.9rem;
  border-radius: 8px;
  background: color-mix(in srgb, var(--tone) 6%, var(--sheet));
}

.particulars { grid-template-columns: 1fr 1.5fr 1.5fr; }
:is(.doubt, .particulars) div { display: block; }
:is(.doubt, .particulars) dt { color: var(--muted-foreground); font: 600 0.8rem/1.7 var(--font-sans); }
:is(.doubt, .particulars) dd { margin: 0; }

@media (max-width: 40rem) {
  .doubt, .particulars { grid-template-columns: 1fr; }
}

.fields { display: grid; grid-template-columns: repeat(auto-fill, minmax(10rem, 1fr)); gap: 0.7rem; }
.preview { padding-left: 0.9rem; border-left: 2px solid var(--tone); font: 1.08rem/1.45 var(--font-heading); }
.cause { display: grid; grid-template-columns: minmax(0, 1fr); gap: 0.5rem; min-width: 0; }
.cause button, .workable button { height: auto; border-radius: 1rem; white-space: normal; }

:is(.cause, .workable) button[aria-pressed="true"] {
  border-color: var(--foreground);
  background: var(--foreground);
  color: var(--sheet);
}

dialog.roomy { width: min(40rem, 100% - 1.5rem); max-width: none; background: var(--sheet); overflow-wrap: anywhere; }
dialog.confirm p { white-space: pre-line; }
.picker { display: grid; grid-template-columns: minmax(0, 1fr); gap: 0.35rem; }
.picker > b { font-weight: 500; }
dialog.roomy form { max-width: none; }
.title-fields { display: grid; grid-template-columns: minmax(0, 1fr) 5.5rem; gap: 0.7rem; }
