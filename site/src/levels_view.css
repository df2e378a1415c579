.stamps { display: flex; gap: clamp(0.15rem, 1vw, 0.45rem); max-width: 100% }

.caption {
  align-self: center;
  width: 6rem;
  margin-inline-end: 0.4rem;
  font: italic 0.9rem/1.15 var(--font-heading);
  text-align: end;
}

/* A row of holes along each edge makes the perforations. */
.stamp {
  flex: 0 1 auto;
  width: 42px;
  min-width: 0;
  height: 54px;
  padding: 5px;
  border: 0;
  border-radius: 0;
  background:
    linear-gradient(white, white) center / calc(100% - 6px) calc(100% - 6px) no-repeat,
    radial-gradient(circle, transparent 1.6px, white 2.1px) -3px -3px / 6px 6px;
  filter: drop-shadow(0 1px 1px rgb(34 56 74 / 0.4));
  transition: scale 0.15s, rotate 0.15s;
}

.stamp:hover { scale: 1.08 }
.stamp[aria-pressed="true"] { scale: 1.15; rotate: -5deg }
.stamp[aria-pressed="true"] .face { outline: 2px solid var(--ink) }

.face {
  display: grid;
  place-content: center;
  justify-items: center;
  gap: 3px;
  width: 100%;
  height: 100%;
  background: color-mix(in srgb, currentColor 20%, white);
}

.face > :global(*) { color: var(--ink) }
.face small { font: bold 0.7rem/1 var(--font-heading) }

.earned .face { background: color-mix(in srgb, currentColor 75%, black) }
.earned .face > :global(*) { color: white }

/* The height is fixed, so that the sea doesn't move under the pointer when a button appears. */
.briefing { display: flex; align-items: center; gap: 0.4rem; height: 4.3rem }
/* Long names may need another line, which the sea would cover. */
.briefing.renamed { height: auto; min-height: 4.3rem }
.briefing button { flex: none }
.brief { display: flex; flex: 1; flex-wrap: wrap; align-items: center; gap: 0 0.6rem }
.brief h2 { margin: 0; font-size: 1.25rem }
.brief p { flex: 1 0 100%; margin: 0; font-size: 0.85rem; line-height: 1.25 }
.progress:not(.success) { background: var(--paper); color: var(--ink) }

@media (width < 45rem) {
  .briefing { flex-wrap: wrap; justify-content: end; gap: 0.2rem; height: auto; margin-bottom: 0.3rem }
  .brief { flex-basis: 100% }
}
