.toolbar {
  container-type: inline-size;
  display: flex;
  flex-wrap: wrap;
  justify-content: space-between;
  gap: 0.4rem 1rem;
}

.tools, .controls {
  display: flex;
  gap: 0.35rem;
}

.controls { flex: auto; justify-content: end }
.land-left, .beaches-left { margin-block: auto; margin-inline-end: auto; font: bold 1.05rem var(--font-heading) }

.tools button[aria-pressed="false"] { background: var(--paper); border-color: var(--rule) }

button[aria-pressed="true"] {
  background: var(--primary);
  border-color: var(--primary);
  color: var(--primary-foreground);
}

/* On a small laptop, the tools give up their pictures to share a row with the controls. */
@container (36rem <= width < 46rem) {
  .tools button { padding-inline: 0.5rem }
  .tools :global(svg) { display: none }
}

@media (width < 40rem) {
  .tools, .controls { flex: 1 0 100%; justify-content: space-between }
  .tools button { flex: auto; padding-inline: 0.5rem }
}

/* Four tools fit across a phone only with their pictures above their names. */
@media (width < 30rem) {
  .tools button { flex: 1; flex-direction: column; gap: 0.1rem; height: 2.75rem; padding: 0; font-size: 0.8rem }
}
