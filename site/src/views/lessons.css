section {
  display: grid;
  grid-template-columns: repeat(auto-fit, minmax(clamp(28%, 13rem, 100%), 1fr));
  gap: 0.8rem 1.5rem;
  padding: 1rem 1.5rem;
  border-radius: 1.5rem;
  background: #eef8da;
  text-align: center;
}

.example {
  display: flex;
  align-items: center;
  justify-content: center;
  gap: 0.5rem;
  height: 4.2rem;
  font-size: 1.5rem;
  font-weight: 800;
}

span { width: 3.3rem }
.hatched { width: 4.2rem }

b {
  display: grid;
  place-items: center;
  width: 3rem;
  height: 4rem;
  border: 2px solid var(--ink);
  border-radius: 0.5rem;
  background: var(--paper);
  color: var(--barn);
}

h2 {
  margin: 0.3rem 0 0.1rem;
  font-size: 1.2rem;
  font-weight: 800;
}

p {
  margin: 0;
  font-size: 0.95rem;
  line-height: 1.35;
}

footer {
  grid-column: 1 / -1;
  font-size: 1.05rem;
  font-weight: 700;
}
