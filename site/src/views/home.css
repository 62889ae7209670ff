.opening h1 { font-size: clamp(2rem, 4.6vw, 3.1rem); }
.opening em { color: var(--primary-text); }

.tiles {
  display: grid;
  grid-template-columns: repeat(auto-fill, minmax(min(100%, 20rem), 1fr));
  gap: 1rem;
  margin: 0;
  padding: 0;
  list-style: none;
}

.tile {
  position: relative;
  display: grid;
  grid-template-rows: 1fr;
  gap: 0.5rem;
  margin: 0;
  padding: 1rem 1.2rem;
  border: 1px solid var(--border);
  border-radius: 12px;
  background: var(--sheet);
  transition: border-color 0.15s, box-shadow 0.15s;
}

.tile:hover { border-color: var(--primary); box-shadow: var(--lift); }
.tile small { color: var(--muted-foreground); }

.tile-title {
  align-self: start;
  color: inherit;
  font: 1.2rem/1.3 var(--font-heading);
  text-align: start;
  text-decoration: none;
}

.tile-title::after { content: ""; position: absolute; inset: 0; }

.strip { display: flex; align-items: end; gap: 2px; height: 1.2rem; overflow: hidden; }
.strip span { flex: 1; height: 70%; border-radius: 2px; background: var(--tone); }
.strip .is-as_written { height: 25%; opacity: 0.35; }
.strip .is-altered { height: 100%; }
.strip .is-waiting { opacity: 0.4; }

.scene-chooser { width: auto; max-width: 100%; font-size: 0.85rem; }
.saved .tile-title { padding-inline-end: 1.5rem; }
.delete { position: absolute; inset: 0.6rem 0.5rem auto auto; }
