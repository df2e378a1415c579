form { display: flex; flex: 1 0 100%; flex-flow: row wrap; align-items: center; gap: 0.3rem; margin: 0; padding: 0.2rem }
input { flex: 1 1 0; width: 0; min-width: 0 }
button { align-self: center; margin: 0 }
p { flex: 1 0 100%; margin: 0; color: var(--postal-red); font-weight: 600 }
