.stage {
  position: relative;
  aspect-ratio: 1000 / 590;
  background: #241812;
  overflow: hidden;
}

canvas {
  position: absolute;
  inset: 0;
  width: 100%;
  height: 100%;
}
