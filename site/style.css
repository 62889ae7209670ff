@import "stet/look";

@palette { color: #8c2f5b; gray: warm }

:root {
  --font-heading: "Iowan Old Style", "Palatino Linotype", Palatino, Charter, Georgia, "Liberation Serif", serif;
  --font-size: 15px;
  --paper: light-dark(#f8f4ec, #191517);
  --sheet: light-dark(#fffdf9, #231e21);
  --lift: 0 1px 2px #3b1d0a10, 0 10px 28px -14px #3b1d0a40;
}

body, .shell, .shell > header { background: var(--paper); }

/* Each mark that a scene can have has a tone, which is the same wherever the scene is drawn. */
.is-as_written { --tone: light-dark(#6b635b, #aaa19b); }
.is-altered { --tone: light-dark(#9c2a62, #f38cba); }
.is-in_doubt { --tone: light-dark(#b45100, #ffab4d); }
.is-waiting { --tone: light-dark(#8a6a12, #d4b768); }
.is-recast { --tone: light-dark(#3c55c4, #9fb0ff); }
.is-supplied { --tone: light-dark(#08738a, #62cde3); }
.is-new_scene { --tone: light-dark(#247a35, #79d88a); }
.is-dropped { --tone: light-dark(#b3332b, #ff918a); }

.screen {
  display: grid;
  grid-template-columns: minmax(0, 1fr);
  align-content: start;
  gap: 1.5rem;
  width: 100%;
  max-width: 80rem;
  margin: 0 auto;
  padding: 1.6rem clamp(0.9rem, 3vw, 2rem) 4rem;
  overflow-wrap: anywhere;
}

.screen :is(h1, h2, h3, h4, p) { margin: 0; }
.screen h1 { font-size: clamp(1.7rem, 3.4vw, 2.4rem); font-weight: 400; line-height: 1.15; }
.screen h2, dialog h2 { font-size: 1.5rem; font-weight: 400; line-height: 1.2; }
.screen > section > h2 { margin-bottom: 0.7rem; }
hgroup { display: grid; gap: 0.3rem; }

.kicker, hgroup > p.kicker {
  color: var(--primary-text);
  font: 600 0.72rem/1.5 var(--font-sans);
  letter-spacing: 0.1em;
  text-transform: uppercase;
}

.lead { max-width: 44rem; color: var(--muted-foreground); font-size: 1.05rem; }

.mark {
  display: inline-block;
  flex: none;
  padding: 0.1rem 0.6rem;
  border-radius: 1rem;
  background: color-mix(in srgb, var(--tone) 11%, var(--sheet));
  color: var(--tone);
  font: 500 0.78rem/1.5 var(--font-sans);
  white-space: nowrap;
}
