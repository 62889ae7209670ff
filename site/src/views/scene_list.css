.timeline h3 { margin: 0.7rem 0 0.15rem; color: var(--muted-foreground); }
ol { margin: 0; padding: 0; list-style: none; }
li { position: relative; margin: 0 0 0 5px; padding-left: 0.7rem; border-left: 2px solid var(--border); }

li::before {
  content: "";
  position: absolute;
  top: 0.7rem;
  left: -6px;
  width: 10px;
  height: 10px;
  border-radius: 50%;
  background: var(--tone);
}

.title { flex: 1; font: 1.05rem/1.35 var(--font-heading); }
:is(.is-dropped, .is-altered.untold) .title { color: var(--muted-foreground); text-decoration: line-through; }
:is(.is-new_scene, .own) .title { font-style: italic; }
.own::before { border-radius: 1px; rotate: 45deg; }
.is-waiting::before, .is-dropped::before { border: 2px solid var(--tone); background: var(--paper); }

li button {
  display: flex;
  align-items: baseline;
  justify-content: space-between;
  gap: 0.6rem;
  width: 100%;
  padding: 0.3rem 0.5rem;
  border-radius: 7px;
  text-align: start;
}

li button:hover, button[aria-current] { background: var(--sheet); }
button[aria-current] { box-shadow: inset 0 0 0 1px var(--tone); }
