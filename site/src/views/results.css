.results {
  display: grid;
  align-content: center;
  gap: 1.5rem;
  max-width: 42rem;
  min-height: 100dvh;
  margin: auto;
  padding: 1.5rem 0.8rem;
}

h1 {
  margin: 0 auto;
  padding: 0.15em 0.7em;
  border: 3px solid var(--ink);
  border-radius: 1.5rem;
  background: var(--paper);
  box-shadow: 0 6px 0 var(--shade-3);
  color: var(--barn);
  font-size: clamp(2.2rem, 9vw, 4rem);
  font-weight: 800;
  text-align: center;
  rotate: -2deg;
}

.players {
  display: grid;
  grid-template-columns: repeat(auto-fit, minmax(10rem, 1fr));
  gap: clamp(0.5rem, 3vw, 2rem);
}

.player {
  --chicks-in-row: 6;
  padding: clamp(0.3rem, 1.4vw, 0.9rem);
  border-radius: 1.7rem;
  background: var(--paper);
  box-shadow: 0 6px 0 var(--shade-3);
}

.winner {
  background: var(--yolk);
}

h3 {
  margin: 1rem 0 0;
  font-size: 0.9rem;
  text-align: center;
}

.facts {
  display: flex;
  flex-wrap: wrap;
  justify-content: center;
  gap: 0.35rem;
  margin: 0.4rem 0;
  padding: 0;
  list-style: none;
}

li {
  margin: 0;
  padding: 0.15em 0.55em;
  border-radius: 1rem;
  background: #fff0cb;
  font-size: clamp(0.75rem, 2.5vw, 0.95rem);
  font-weight: 700;
}

/* After a long game, the rest of the results scroll behind these buttons. */
.again {
  position: sticky;
  bottom: 0;
  display: flex;
  flex-wrap: wrap;
  justify-content: center;
  gap: 0.8rem;
  margin-block: -0.6rem -0.9rem;
  padding-block: 0.6rem 0.9rem;
  background: linear-gradient(transparent, var(--grass) 0.5rem);
}

.confetti {
  position: fixed;
  inset: 0;
  z-index: 1;
  pointer-events: none;
}

i {
  position: absolute;
  top: -2rem;
  width: 0.9rem;
  height: 1.15rem;
  border-radius: 50% / 60% 60% 42% 42%;
  animation: fall 3s ease-in;
}

@keyframes fall {
  to { translate: 3rem 110vh; rotate: 540deg }
}
