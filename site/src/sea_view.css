.sea {
  position: relative;
  aspect-ratio: 3 / 2;
  background: #22749a;
}

canvas {
  position: absolute;
  inset: 0;
  width: 100%;
  height: 100%;
}
