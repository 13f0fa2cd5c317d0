.chart {
  display: grid;
  grid-template-columns: minmax(0, 42rem);
  place-content: center;
  min-height: 100dvh;
  padding: 0.5rem 0.2rem 0.8rem;
}

.sheet,
.panel {
  display: flex;
  flex-direction: column;
  gap: 0.5rem;
  padding: 0;
}

.sheet {
  padding: 0.7rem clamp(0.2rem, 1.2vw, 1.2rem) 1rem;
  border: 3px solid var(--ink);
  border-radius: 1.5rem;
  background: var(--paper);
  box-shadow: 0 6px 0 var(--shade-3);
}

header,
footer {
  display: flex;
  flex-wrap: wrap;
  align-items: center;
  justify-content: center;
  gap: 0.6rem 0.8rem;
}

h1 {
  margin: 0 auto;
  font-size: clamp(1.6rem, 5vw, 2rem);
  font-weight: 800;
}

.players {
  flex-wrap: wrap;
  justify-content: center;
  gap: 0.5rem;
  margin: 0 auto;
  overflow: visible;
  border: 0;
  box-shadow: none;
}

.players :global([role="tab"]) {
  height: auto;
  margin: 0;
  padding: 0.2rem 0.8rem;
  border: 3px solid var(--oat);
  border-radius: 1rem;
  box-shadow: none;
  color: var(--ink);
  font-size: 1.05rem;
  font-weight: 800;
}

.players :global([aria-selected="true"]) {
  border-color: var(--ink);
  background: var(--butter);
}

.face {
  display: flex;
  width: 2rem;
}

/* On a phone that's held upright, Practise has a row of its own. */
@media (max-width: 27rem) {
  .go { flex-basis: 90% }
}
