ul { margin: 0; padding: 0; list-style: none }

.island {
  display: flex;
  flex-wrap: wrap;
  align-items: baseline;
  justify-content: space-between;
  gap: 0.2rem 0.5rem;
  margin: 0;
  padding-block: 0.55rem;
  font-size: 0.8rem;
}

.island + .island { border-top: 1px dashed var(--rule) }

header { display: flex; flex: 1 0 100%; align-items: center; justify-content: space-between; gap: 0.5rem }
header button { flex: none; margin: -0.3rem 0.25rem -0.3rem 0 }

h2, p { margin: 0 }
h2 { display: flex; align-items: baseline; font-size: 1.05rem }
small, .forecast { font-size: inherit; color: var(--muted-foreground) }
.forecast { flex: 1 0 100%; padding-inline-start: 1.1rem }

.dot { flex: none; width: 0.65rem; height: 0.65rem; margin-inline-end: 0.45rem; border-radius: 50% }

.contact { display: grid; flex: 1 0 100%; grid-template-columns: 1.1rem 1fr auto; align-items: center }
.contact small:not(.borrowed) { padding-inline-start: 0.4rem }
.mark { display: flex; font-size: 0.75rem }
.mark :global(svg) { width: 0.8rem; height: 0.8rem }
.pen-pal :global(svg) { fill: currentColor }
.borrowed { grid-column: 2 / -1 }
