.hand {
  position: relative;
  display: flex;
  gap: calc(var(--card-width) * 0.12);
}

.playing-card {
  position: relative;
  display: grid;
  place-items: center;
  width: var(--card-width);
  height: calc(var(--card-width) * 1.36);
  padding: 0;
  border: 3px solid var(--ink);
  border-radius: calc(var(--card-width) * 0.15);
  background: var(--paper);
  box-shadow: 0 4px 0 var(--shade-4);
  color: var(--barn);
  font-size: calc(var(--card-width) * 0.38);
  font-weight: 800;
  opacity: 1;
  transition: translate 0.2s var(--spring), scale 0.35s, background-color 0.2s;

  @starting-style {
    scale: 0 1;
  }
}

.playing-card span {
  position: absolute;
  inset: 4px;
  display: grid;
  place-items: center;
  border: 2px dashed #e5b98f;
  border-radius: calc(var(--card-width) * 0.09);
}

.playing-card[aria-pressed="true"] {
  translate: 0 -0.7rem;
  background: #ffefc4;
  box-shadow: 0 0 0 4px white, 0 10px 8px var(--shade-5);

  @variant short { translate: 0 -0.3rem }
}

.face-down {
  background: repeating-linear-gradient(45deg, #b93b1a 0 7px, var(--barn) 7px 14px);
  color: white;
}

.pile {
  align-content: center;
  margin: 0;
  box-shadow: 3px 3px 0 var(--paper), 5px 5px 0 var(--ink);
  font-size: calc(var(--card-width) * 0.18);
  line-height: 1.1;
  rotate: 4deg;
  scale: 0.88;
}

.pile b {
  font-size: 2.3em;
}
