svg {
  display: block;
  width: 100%;
  height: 100%;
  overflow: visible;
}

.tint-0 { --shell: #fff6e6 }
.tint-1 { --shell: #d5eef5 }
.tint-2 { --shell: #fde3d6 }
.tint-3 { --shell: #e3f2d9 }
.prime { --shell: var(--yolk) }

.eggshell {
  fill: var(--shell);
  stroke: var(--ink);
  stroke-width: 3;
}

text {
  fill: var(--ink);
  font-size: 44px;
  font-weight: 800;
  text-anchor: middle;
}

text.long {
  font-size: 36px;
}

.eyes {
  visibility: var(--peeking, visible);
  transform-origin: 50px 36px;
  animation: blink 4.5s infinite;
}

@keyframes blink {
  0%, 94%, 100% { scale: 1 1 }
  97% { scale: 1 0.1 }
}
