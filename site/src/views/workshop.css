.tally { display: flex; flex-wrap: wrap; gap: 0.4rem; margin: -0.8rem 0 -0.4rem; padding: 0; }
.tally li { margin: 0; }
