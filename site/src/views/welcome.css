.welcome {
  display: grid;
  grid-template-columns: minmax(0, 1fr);
  align-content: center;
  gap: 1.1rem;
  max-width: 64rem;
  min-height: 100dvh;
  margin: auto;
  padding: 1rem 0.8rem;
}

header {
  display: flex;
  align-items: end;
  justify-content: center;
  gap: 2.5vw;
  margin-bottom: -1.3rem;
}

h1 {
  margin: 0 0 1.3rem;
  font-size: clamp(1.2rem, 4vw, 2.2rem);
  font-weight: 800;
  line-height: 1;
  text-align: center;
  text-shadow: 0 0.08em 0 white;
}

em {
  display: block;
  color: var(--barn);
  font-size: clamp(1.5rem, 7.6vw, 4.6rem);
  font-style: normal;
}

.hen,
.chicks {
  z-index: 1;
  display: flex;
  width: clamp(3rem, 17vw, 8rem);
}

form {
  display: grid;
  grid-template-columns: repeat(auto-fit, minmax(min(21rem, 100%), 1fr));
  gap: 1rem 2rem;
  max-width: none;
  padding: 1rem clamp(0.7rem, 2vw, 1.5rem) 1.3rem;
  border: 3px solid var(--ink);
  border-radius: 1.5rem;
  background: var(--paper);
  box-shadow: 0 6px 0 var(--shade-3);
}

fieldset {
  display: grid;
  grid-template-columns: repeat(3, minmax(0, 1fr));
  gap: 0.5rem;
  margin: 0;
  padding: 0;
  border: 0;
}

.levels {
  grid-template-columns: repeat(4, minmax(0, 1fr));
}

.tables {
  grid-column: 1 / -1;
  grid-template-columns: repeat(auto-fit, minmax(2.6rem, 1fr));
}

legend {
  margin: 0;
  color: var(--ink);
  font-size: 1.1rem;
  font-weight: 800;
}

label {
  position: relative;
  display: flex;
  flex-direction: column;
  align-items: center;
  gap: 0;
  width: auto;
  padding: 0.6rem 0.3rem;
  border: 3px solid var(--oat);
  border-radius: 1rem;
  color: var(--ink);
  font-size: clamp(0.9rem, 2vw, 1.05rem);
  text-align: center;
  cursor: pointer;
}

label:has(:checked) {
  border-color: var(--ink);
  background: var(--butter);
}

/* The radio button covers its tile unseen, so its focus ring goes round the whole tile. */
input {
  all: unset;
  position: absolute;
  inset: -3px;
  z-index: 1;
  border-radius: inherit;

  &::before,
  &::after {
    content: none;
  }
}

small {
  color: var(--soft-ink);
  text-wrap: balance;
}

.picture {
  display: flex;
  justify-content: center;
  width: 100%;
  height: clamp(3rem, 8vw, 4.5rem);
  margin-bottom: 0.25rem;
}

.sample {
  align-self: end;
}

.times {
  display: grid;
  place-items: center;
  aspect-ratio: 0.8;
  height: 100%;
  border: 2px solid var(--ink);
  border-radius: 0.5rem;
  background: white;
  color: var(--barn);
  font-size: clamp(1rem, 2.6vw, 1.5rem);
  font-weight: 800;
}

.start {
  display: flex;
  flex-wrap: wrap;
  grid-column: 1 / -1;
  justify-content: center;
  gap: 0.8rem;
}

.start .go {
  flex: 0 1 16rem;
  font-size: 1.35rem;
}

/* With large text on a phone, the tiles go two to a row. */
@media (width < 20rem) {
  fieldset,
  .levels {
    grid-template-columns: repeat(2, minmax(0, 1fr));
  }

  label:nth-of-type(3):last-child {
    grid-column: 1 / -1;
  }
}
