/* The mortar stands on the centre spot of a mown pitch. */
#bowl {
  position: relative;
  aspect-ratio: 1;
  cursor: crosshair;
  touch-action: none;
  user-select: none;
  -webkit-user-select: none;
  outline-offset: -4px;
  border-radius: inherit;
  background:
    radial-gradient(circle, transparent 55%, #00140b80),
    radial-gradient(circle, transparent 79%, #ffffff70 79.2% 80%, transparent 80.2%),
    linear-gradient(90deg, transparent 49.6%, #ffffff70 0 50.4%, transparent 0),
    repeating-linear-gradient(90deg, #1f7445 0 10%, #1a673d 0 20%);
}

#bowl:focus-visible { outline: 2px dashed var(--cream) }

canvas {
  position: absolute;
  inset: 0;
  width: 100%;
  height: 100%;
}
