.nest {
  position: relative;
  height: 100%;
}

.hollow {
  position: absolute;
  inset: 12% 14%;

  @variant short { inset: 11% }
}

.egg {
  position: absolute;
  padding: 0;
  border-radius: 1.5rem;
  background: none;
  opacity: 1;
  transition: left 0.45s, top 0.45s, width 0.45s, height 0.45s;
}

.tilt {
  position: absolute;
  inset: 5%;
  filter: drop-shadow(0 5px 2px #3b220d77);
  transition: scale 0.35s var(--spring), translate 0.2s, filter 0.2s;

  @variant short { inset: 2% }

  @starting-style {
    scale: 0;
  }
}

@media (hover: hover) {
  .egg:not([aria-disabled="true"]):hover .tilt {
    scale: 1.05;
  }
}

.egg[aria-pressed="true"] .tilt {
  translate: 0 -7%;
  filter: drop-shadow(4px 0 white) drop-shadow(-4px 0 white) drop-shadow(0 4px white)
    drop-shadow(0 -4px white) drop-shadow(0 0 10px #fff3b8);
}
