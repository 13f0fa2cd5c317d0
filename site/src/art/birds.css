svg {
  display: block;
  width: 100%;
  max-height: 100%;
}

text {
  fill: var(--ink);
  font-size: 36px;
  font-weight: 800;
  text-anchor: middle;
}
