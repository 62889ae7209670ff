.map {
  --lane: 1.35rem;
  --gold: light-dark(#f0c043, #c79a2a);
  --lifeline: light-dark(#d9d0c3, #4c4347);
  margin: 0;
  padding: 0.8rem 1.1rem 0.5rem;
  border: 1px solid var(--border);
  border-radius: 12px;
  background: var(--sheet);
}

figcaption { display: flex; flex-wrap: wrap; align-items: center; gap: 0.5rem 1rem; margin: 0 0 0.4rem; }
.thread { display: flex; align-items: center; gap: 0.6rem; max-width: 100%; margin-inline-start: auto; }
.thread::before { content: ""; flex: none; width: 1.8rem; height: 7px; border-radius: 4px; background: var(--gold); }
.thread select { min-width: 0; font-size: 0.85rem; }

.chart { display: flex; align-items: end; overflow-x: auto; isolation: isolate; }

.names {
  position: sticky;
  left: 0;
  z-index: 2;
  flex: none;
  max-width: 25%;
  margin: 0 0 1.6rem;
  padding: 0 0.6rem 0 0;
  background: var(--sheet);
  list-style: none;
}

.names li {
  margin: 0;
  overflow: hidden;
  font: 0.98rem/var(--lane) var(--font-heading);
  text-align: end;
  text-overflow: ellipsis;
  white-space: nowrap;
}


/* The columns and their dots are sized in ems, so that a phone can show a whole story at once. */
.plot { flex: 1; font-size: 16px; }

@media (max-width: 40rem) {
  .map { padding-inline: 0.6rem; }
  .plot { font-size: 5px; }
}

.arcs { display: block; width: 100%; max-width: none; height: 3.4rem; }
.arcs path { fill: none; stroke: var(--tone); stroke-width: 1.5; opacity: 0.65; vector-effect: non-scaling-stroke; }
.arcs .is-waiting { stroke-dasharray: 3 4; opacity: 0.45; }
.arcs .current { stroke-width: 3; opacity: 1; }

.stops { display: flex; }

.stop {
  position: relative;
  display: grid;
  flex: 1;
  grid-auto-rows: var(--lane);
  grid-template-columns: 100%;
  align-items: stretch;
  gap: 0;
  min-width: 0;
  min-height: var(--lane);
  padding: 0;
  border: 0;
  border-radius: 8px;
}

/* A long story has thousands of cells, mostly scrolled out of view. */
.long .stop { content-visibility: auto; }

.own::before { content: ""; position: absolute; inset: 0; border: 1px dashed var(--own); border-radius: inherit; }
.stop:hover, .stop[aria-current] { background: color-mix(in srgb, var(--tone) 15%, transparent); }

/* A cell draws its lifeline in two halves, as it was before the scene and as it is after. */
.cell { position: relative; display: flex; align-items: center; }
.cell::before, .cell::after { content: ""; flex: 1; height: 2px; background: var(--lifeline); }
.from-carrying::before, .to-carrying::after { height: 7px; background: var(--gold); }
.from-dead::before, .to-dead::after { visibility: hidden; }

.cell i {
  position: absolute;
  left: calc(50% - max(0.375em, 4px));
  z-index: 1;
  width: max(0.75em, 8px);
  height: max(0.75em, 8px);
  border: 2px solid var(--tone);
  border-radius: 50%;
  background: var(--tone);
  box-shadow: 0 0 0 1.5px var(--sheet);
}

.to-dead:not(.from-dead) i::after { content: "†"; position: absolute; left: 0.75em; font: 1rem/8px var(--font-heading); }
.untold i { background: var(--sheet); }
.tie { position: absolute; inset: calc(var(--lane) / 2) auto; left: calc(50% - 1px); border-left: 2px solid var(--tone); }
.untold .tie { border-left-style: dotted; }
.is-as_written .tie { opacity: 0.5; }

.chapters { display: flex; color: var(--muted-foreground); font: 0.72rem/1.3rem var(--font-sans); }

.chapters span {
  flex-basis: 0;
  margin-top: 0.3rem;
  overflow: hidden;
  box-shadow: inset 1px 0 var(--lifeline);
  text-indent: 0.35rem;
  white-space: nowrap;
}
