.splits {
  display: flex;
  flex-wrap: wrap;
  align-items: center;
  justify-content: center;
  gap: 0.5rem;

  @variant short {
    column-gap: 0.3rem;

    & button { padding: 0.15rem 0.5rem }
    & .way { padding-inline: 0.2rem }
  }
}

/* Two rows of buttons leave no room for dots. */
.splits:has(.way:nth-child(4)) svg {
  @variant stacked-or-short { display: none }
}

/* Seven ways and Back have to make just two rows, however wide their risks are, unless the text is
   large. */
.splits:has(.way:nth-child(7)) {
  @variant short {
    display: grid;
    grid-template-columns: repeat(auto-fit, minmax(4.75rem, 1fr));
    width: min(20.9rem, 100%);

    & .way { padding-inline: 0 }
  }
}

.way {
  display: grid;
  grid-template: "dots factors" auto "dots risk" auto / auto auto;
  place-content: center;
  place-items: center;
  gap: 0.15rem 0.7rem;
  height: auto;
  padding: 0.5rem 0.7rem;
  line-height: 1.15;

  @variant stacked-or-short {
    grid-template: "dots" "factors" "risk";
    padding: 0.4rem 0.3rem;
  }
}

svg {
  grid-area: dots;
  width: 6rem;
  height: 3rem;
  fill: #d98a1f;

  @variant stacked-or-short { width: 4.2rem; height: 2.3rem }
  @variant short { width: 3.8rem }
}

b {
  grid-area: factors;
  font-size: 1.35rem;

  @variant short { font-size: 1.15rem }
}

small {
  grid-area: risk;
  padding: 0.15rem 0.45rem;
  border-radius: 1rem;
  background: #d3efc6;
  color: var(--ink);
  font-size: 0.8rem;

  @variant short { padding-inline: 0.25rem }
}

.some-risk { background: var(--butter) }
.high-risk { background: #ffc9b8 }
