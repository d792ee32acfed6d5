canvas {
  display: block;
  width: 100%;
  height: 100%;
  cursor: crosshair;
  touch-action: none;
  user-select: none;
}

.stick, .knob { position: absolute; border-radius: 50%; translate: -50% -50%; pointer-events: none }
.stick { width: 120px; height: 120px; border: 2px solid #fff9; background: #fff2 }
.knob { width: 44px; height: 44px; background: #fffa }
