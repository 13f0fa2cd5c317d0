.question {
  width: min(26rem, 100vw - 1rem);
  max-width: none;
  padding: 1.5rem 0.8rem;
  border: 3px solid var(--ink);
  border-radius: 1.5rem;
  background: var(--paper);
}

p {
  margin: 0 0 1.2rem;
  color: var(--ink);
  font-size: 1.35rem;
  font-weight: 800;
  text-align: center;
  text-wrap: balance;
}

.answers {
  display: flex;
  flex-wrap: wrap;
  justify-content: center;
  gap: 0.8rem;
}
