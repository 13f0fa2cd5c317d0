.bench {
  grid-area: bench;
  display: flex;
  flex-wrap: wrap;
  place-content: center;
  align-items: center;
  gap: 0.5rem 1rem;
  min-height: 5.6rem;

  @variant stacked { min-height: 7.4rem }
  @variant short { min-height: 6.4rem }
}

.equation {
  display: flex;
  flex-wrap: wrap;
  align-items: center;
  justify-content: center;
  gap: 0.25em;
  min-width: min(20rem, 100%);
  min-height: 3.6rem;
  margin: 0;
  padding: 0.25rem 1rem;
  border-radius: 1.8rem;
  background: var(--paper);
  box-shadow: 0 4px 0 var(--shade-2);
  font-size: 1.4rem;
  font-weight: 800;

  @variant short {
    min-height: 3rem;
    padding-inline: 0.5rem;
    font-size: 1.15rem;
  }
}

.equation.long {
  font-size: 0.95rem;
}

/* More than six eggs lose their shells, so that they don't push the hand off the screen. */
.equation:has(.factor:nth-child(7)) {
  @variant short {
    gap: 0 0.2em;
    font-size: 0.85rem;
    line-height: 1.2;

    & span {
      min-width: 0;
      height: auto;
      padding: 0;
      border: 0;
      background: none;
    }
  }
}

.factor,
.target {
  display: grid;
  place-items: center;
  min-width: 1.75em;
  height: 2.1em;
  padding-inline: 0.15em;
  border: 2px solid var(--ink);
}

.factor {
  border-radius: 50% / 60% 60% 42% 42%;
  background: #ffefc4;
}

.target {
  border-radius: 0.3em;
  background: white;
  color: var(--barn);
}

.blank {
  border: 2px dashed #c7ab8b;
  background: none;
  color: #8d7052;
}

.actions {
  display: flex;
  flex-wrap: wrap;
  justify-content: center;
  gap: 0.5rem;
}

.actions button {
  @variant short { min-height: 2.6rem; padding-inline: 0.8rem }
}
