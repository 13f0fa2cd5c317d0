.first { grid-area: first }
.second { grid-area: second }

.coop {
  align-self: center;
  overflow: hidden;
  border: 3px solid var(--ink);
  border-radius: 1.3rem;
  background: #e4f3c8;
  box-shadow: 0 5px 0 var(--shade-3);
  transition: box-shadow 0.3s;
}

.has-turn {
  box-shadow: 0 0 0 6px var(--yolk), 0 0 24px 8px #fff8d0;
}

header {
  display: grid;
  grid-template-columns: 4rem auto;
  gap: 0 0.6rem;
  padding: 0.5rem 0.7rem;
  border-bottom: 3px solid var(--ink);
  background: var(--paper);

  /* The portrait shrinks as the coop narrows. */
  @media (max-width: 68rem) {
    grid-template-columns: 2.5rem auto;
    padding: 0.2rem 0.5rem;
  }
}

.portrait {
  display: flex;
  grid-row: span 2;
}

.has-turn .portrait {
  animation: sway 1.2s ease-in-out infinite alternate;
}

h2 {
  align-self: end;
  margin: 0;
  color: var(--soft-ink);
  font-size: 1rem;
}

.score {
  margin: 0;
  font-size: clamp(1.05rem, 1.9vw, 1.55rem);
  font-weight: 800;
  line-height: 1.15;
  white-space: nowrap;
}

.brood {
  display: grid;
  grid-template-columns: repeat(var(--chicks-in-row, 4), 1fr);
  align-content: center;
  gap: 0.15rem;
  min-height: 7.5rem;
  padding: 0.5rem;
}

.crowded {
  --chicks-in-row: 6;
}

small {
  grid-column: 1 / -1;
  color: #4b6830;
  text-align: center;
}

.chick span {
  display: block;
  animation: hop 4s infinite;
  transition: scale 0.5s var(--spring);

  @starting-style {
    scale: 0;
  }
}

/* While the game is in play, a coop makes room for the turn. The results show it at full size. */
.in-play {
  /* One table can hatch more than fifty. */
  & .brood:has(.chick:nth-child(31)) { --chicks-in-row: 9 }

  /* The chicks huddle in one row. */
  @variant stacked {
    & .brood {
      display: flex;
      align-items: center;
      justify-content: center;
      gap: 0;
      min-height: 2.4rem;
      padding: 0.2rem 0.4rem;
    }

    & .chick:not(:last-child) { min-width: 0 }
    & .chick span { width: 1.9rem }
  }

  /* The score goes beside the name if there's room, and chicks that don't fit the row wrap out of
     sight. */
  @variant short {
    border-radius: 0.8rem;

    & header {
      display: flex;
      flex-wrap: wrap;
      align-items: center;
      justify-content: center;
      gap: 0 0.25rem;
      padding: 0.1rem 0.3rem;
      border-bottom-width: 2px;
    }

    & .portrait { width: 1.5rem }
    & h2 { flex: auto; align-self: center; font-size: 0.8rem }
    & .score { font-size: 0.9rem }

    & .brood {
      display: flex;
      flex-wrap: wrap;
      place-content: start center;
      gap: 1rem 0;
      height: 1.9rem;
      min-height: 0;
      padding: 0 0.2rem;
    }

    & .chick {
      display: flex;
      flex: 1 0 1.15rem;
      align-items: center;
      min-width: 0;
      max-width: 1.65rem;
      height: 100%;
    }

    & .chick span { width: 100% }
    & .brood:has(small) { align-content: center }
    & small { font-size: 0.75rem; line-height: 1.15 }
  }
}

@keyframes sway {
  from { rotate: -5deg }
  to { rotate: 5deg }
}

@keyframes hop {
  0%, 10%, 100% { translate: 0 0; rotate: 0deg }
  5% { translate: 0 -18%; rotate: 6deg }
}
