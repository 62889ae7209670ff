.tally { display: flex; flex-wrap: wrap; gap: 0.4rem; margin: 0; padding: 0; }
.tally li { margin: 0; }

.workshop { display: grid; grid-template-columns: minmax(0, 1fr) 24rem; align-items: start; gap: 2rem; }
#desk { position: relative; outline: none; }

/* Scrolling to this shows the start of what's on the desk, however long that is. */
#desk-top { position: absolute; width: 1px; height: min(100%, 22rem); scroll-margin: 5rem 0 1rem; }

@media (max-width: 62rem) {
  .workshop { grid-template-columns: minmax(0, 1fr); }
}
