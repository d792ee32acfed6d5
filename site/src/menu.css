.corner {
  position: absolute;
  bottom: 12px;
  width: 42px;
  height: 42px;
  border: 0;
  border-radius: 50%;
  background: var(--paper);
  box-shadow: var(--lift);
}

.right { right: 12px }
.left { left: 12px }
