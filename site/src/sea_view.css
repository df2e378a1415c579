/* In a low window, the sea leaves room for the remark and the tools under it. */
.sea {
  position: relative;
  aspect-ratio: 3 / 2;
  max-width: calc((100svh - 6rem) * 1.5);
  margin-inline: auto;
  overflow: hidden;
  border-radius: 12px;
  background: #22749a;
  box-shadow: 0 2px 10px rgb(34 56 74 / 0.25);
  cursor: crosshair;
  touch-action: none;
  user-select: none;
}

canvas {
  position: absolute;
  inset: 0;
  width: 100%;
  height: 100%;
}

.hint-room { position: relative; min-height: 1.75rem; font-size: 0.85rem; line-height: 1.25rem }
.hint-room::before { content: attr(data-hint); display: block; visibility: hidden }
.hint-room::before, .remark { margin: 0; padding-block: 0.25rem }

/* A long remark hangs over the tools, and slides up this rail if the window ends too soon. */
.rail { position: absolute; inset: -100dvh 0 auto; z-index: 1; pointer-events: none; overflow-anchor: none }
.rail::before { content: ""; display: block; height: 100dvh }

.remark.news {
  position: sticky;
  bottom: 0.125rem;
  margin-block: 0.125rem;
  padding: 0.125rem 0.4rem;
  border-radius: 6px;
  background: var(--paper);
  box-shadow: 0 1px 4px rgb(34 56 74 / 0.25);
}

.remark.refused { color: var(--postal-red); font-weight: 600 }

/* Room is kept for a second line, so that the toolbar stays put as the hint changes. */
@media (width < 40rem) {
  .hint-room { min-height: 3rem }
}
