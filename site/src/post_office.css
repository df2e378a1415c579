aside {
  display: flex;
  flex-direction: column;
  gap: 0.7rem;
}

.tally, .books {
  margin: 0;
  border: 1px solid var(--rule);
  border-radius: 10px;
  background: var(--paper);
}

.tally { display: grid; grid-template-columns: repeat(4, 1fr); gap: 0; padding-block: 0.5rem }
.tally div { display: flex; flex-direction: column-reverse; align-items: center }
.tally div:first-child { border-inline-end: 1px dashed var(--rule) }
.tally dt { font-size: 0.75rem; color: var(--muted-foreground) }
.tally dd { margin: 0; font: bold 1.4rem/1.2 var(--font-heading); font-variant-numeric: lining-nums }

.books { display: flex; flex: 1; flex-direction: column; min-height: 0; padding: 0.2rem 0.8rem 0 }
.book { flex: 1; min-height: 0; margin: 0; padding: 0; overflow-y: auto }

/* Beside the sea, the panel takes the sea's height and its lists scroll. */
@media (width >= 60rem) {
  aside { contain: size }
}

.letter {
  flex: none;
  min-height: 9.5rem;
  margin: 0;
  padding: 0.6rem 0.8rem;
  border: 5px solid;
  border-image: repeating-linear-gradient(-45deg,
    var(--postal-red) 0 9px, var(--paper) 9px 18px, #1b6489 18px 27px, var(--paper) 27px 36px) 5;
  background: var(--paper);
  box-shadow: 0 2px 6px rgb(34 56 74 / 0.18);
  rotate: -0.7deg;
}

.letter figcaption {
  margin: 0 0 0.3rem;
  font-size: 0.65rem;
  letter-spacing: 0.08em;
  text-transform: uppercase;
  color: var(--muted-foreground);
}

.letter p { margin: 0; font: italic 1rem/1.3 var(--font-heading); animation: unroll 0.6s }
.letter .signature { text-align: end }

@keyframes unroll {
  from { opacity: 0 }
}
