svg {
  position: absolute;
  inset: 0;
  width: 100%;
  height: 100%;
  overflow: visible;
}

polyline {
  fill: none;
  stroke-width: 4px;
  vector-effect: non-scaling-stroke;
}

.shadow {
  fill: rgb(var(--shade));
  opacity: 0.25;
}
