p {
  width: fit-content;
  margin: 0 auto;
  padding: 0.1em 0.3em;
  border-radius: 0.5em;
  background: var(--barn);
  color: white;
  font-size: clamp(0.75rem, 2.6vmin, 1rem);
  font-weight: 700;
  line-height: 1.2;
  text-align: center;
}
