/* In a low window, the sea leaves room for the remark and the tools under it. */
.sea {
  position: relative;
  aspect-ratio: 3 / 2;
  max-width: calc((100svh - 6rem) * 1.5);
  margin-inline: auto;
  overflow: hidden;
  border-radius: 12px;
  background: #22749a;
  box-shadow: 0 2px 10px rgb(34 56 74 / 0.25);
  cursor: crosshair;
  touch-action: none;
  user-select: none;
}

canvas {
  position: absolute;
  inset: 0;
  width: 100%;
  height: 100%;
}

.remark {
  min-height: 1.75rem;
  margin: 0;
  padding-block: 0.25rem;
  font-size: 0.85rem;
  line-height: 1.25rem;
}

.remark.refused { color: var(--postal-red); font-weight: 600 }

/* Room is kept for a second line, so that the toolbar doesn't move under a finger. */
@media (width < 40rem) {
  .remark { min-height: 3rem }
}
