.damage { display: flex; flex-wrap: wrap; align-items: center; gap: 0.5rem 1.5rem; }
.damage p { flex: 1 1 24rem; margin: 0; }
