.board {
  --card-width: clamp(min(2.6rem, 16vw), min(14.5vw, 11dvh), 6.5rem);
  display: grid;
  grid-template:
    "header header header" auto
    "news news news" auto
    "first middle second" minmax(14rem, 1fr)
    "bench bench bench" auto
    "cards cards cards" auto
    / minmax(0, 1fr) minmax(0, 2.9fr) minmax(0, 1fr);
  gap: 0.7rem 1.25rem;
  max-width: 80rem;
  min-height: min(100dvh, 75rem);
  margin: auto;
  padding: 0.6rem 1.25rem 1rem;

  @variant stacked {
    grid-template:
      "header header" auto
      "first second" auto
      "news news" auto
      "middle middle" minmax(13rem, 1fr)
      "bench bench" auto
      "cards cards" auto
      / minmax(0, 1fr) minmax(0, 1fr);
    gap: 0.5rem;
    padding-inline: 0.6rem;
  }

  @variant short {
    grid-template-rows: auto auto auto minmax(12rem, 1fr) auto auto;
    gap: 0.4rem 0.5rem;
    padding: 0.4rem 0.6rem 0.6rem;
  }

  @variant sideways {
    --card-width: 3rem;
    grid-template:
      "first second header" auto
      "first second news" 1.5rem
      "middle middle news" auto
      "middle middle bench" 1fr
      "middle middle cards" auto
      / minmax(0, 1fr) minmax(0, 1fr) minmax(18rem, 1.75fr);
  }
}

header {
  grid-area: header;
}

header,
.tools {
  display: flex;
  flex-wrap: wrap;
  align-items: center;
  justify-content: end;
  gap: 0.5rem;

  @variant phone { gap: 0.25rem }
}

header button {
  border: 2px solid var(--ink);
  border-radius: 2rem;
  background: var(--paper);
  color: var(--ink);
  font-weight: 700;
  white-space: nowrap;

  @variant short { min-height: 2.25rem }
  @variant phone { gap: 0.25rem; min-width: 2.25rem; padding-inline: 0.5rem }
}

header button[aria-disabled="true"] {
  opacity: 0.5;
}

/* With large text, the buttons have a row of their own, and those with words lose their icons. */
header button:not([aria-label]) :global(svg) {
  @media (max-width: 17rem) { display: none }
}

.title {
  display: flex;
  flex: 1 1 min-content;
  flex-wrap: wrap;
  align-items: center;
  column-gap: 0.5rem;

  & :global(p) { margin: 0 }
}

h1 {
  margin: 0;
  font-size: clamp(1rem, 3vw, 1.5rem);
  font-weight: 800;

  @variant phone { line-height: 1.1 }
  @variant sideways { font-size: 0.95rem }
}

/* The notice about saving takes the place of a long title, which a screen reader still has. */
.long:not(:only-child) {
  @variant phone {
    position: absolute;
    top: 0;
    width: 1px;
    height: 1px;
    overflow: hidden;
    opacity: 0;
  }
}

.speech {
  grid-area: news;
  display: grid;
  align-content: center;
  justify-self: center;
  width: min(46rem, 100%);
  min-height: 4rem;
  padding: 0.3rem 1rem;
  border-radius: 1.2rem;
  background: var(--paper);
  box-shadow: 0 4px 0 var(--shade-1);
  line-height: 1.3;
  text-align: center;
  text-wrap: balance;

  @variant stacked { min-height: 5.3rem; padding-inline: 0.5rem }
  @variant short { min-height: 4.9rem; padding: 0.2rem 0.5rem }
}

.news {
  margin: 0;
  color: var(--soft-ink);
  font-size: clamp(0.8rem, 2.4vw, 1rem);

  @variant sideways { font-size: 0.8rem }
}

.prompt {
  margin: 0;
  font-size: clamp(0.95rem, 2.6vw, 1.2rem);
  font-weight: 700;
  transition: scale 0.4s var(--spring), color 1.2s;

  @variant sideways { font-size: 0.9rem }

  @starting-style {
    color: var(--barn);
    scale: 0.9;
  }
}

.middle { grid-area: middle }

.cards {
  grid-area: cards;
  display: flex;
  align-items: end;
  justify-content: center;
  gap: clamp(0.5rem, 3vw, 3rem);
  padding-top: 0.4rem;

  @variant sideways { gap: 0.5rem }
}

.hen {
  width: calc(var(--card-width) * 1.25);
  margin-left: calc(var(--card-width) * -0.25);

  /* She goes when there's no room for her beside the hand. */
  @media (max-width: 46rem) { display: none }
  @variant sideways { display: none }
}
