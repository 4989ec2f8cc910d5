.stage {
  position: relative;
  aspect-ratio: 1000 / 590;
  background: #241812;
  overflow: hidden;
}

canvas {
  position: absolute;
  inset: 0;
  width: 100%;
  height: 100%;
}

canvas:focus-visible { outline: 1px solid var(--honey); outline-offset: -1px; border-radius: 13px 13px 0 0 }

.can-handle { cursor: grab; touch-action: none }
.can-handle:active { cursor: grabbing }
