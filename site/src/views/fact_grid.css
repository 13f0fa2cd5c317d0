.not_tried { background: #f6ecd9 }
.tricky { background: #ffc9b8 }
.learning { background: #d5eef5 }
.learned { background: #bfe59a }

.key {
  display: flex;
  flex-wrap: wrap;
  justify-content: center;
  gap: 0.25em;
  margin: 0;
  padding: 0;
  font-size: clamp(0.72rem, 2.8vw, 0.95rem);
  font-weight: 700;
}

li {
  display: flex;
  align-items: center;
  gap: 0.25em;
  margin: 0;
  padding: 0.2em 0.45em;
  border-radius: 0.6rem;
}

table {
  display: table;
  width: 100%;
  margin: 0;
  border-collapse: collapse;
  table-layout: fixed;
}

tr,
th,
td {
  height: auto;
  padding: 1px;
  border: 0;
  background: none;
}

th {
  color: var(--barn);
  font-size: clamp(0.85rem, 3vw, 1.1rem);
  font-weight: 800;
  text-align: center;
  vertical-align: middle;
}

.square {
  display: grid;
  place-content: center;
  place-items: center;
  gap: 1px;
  width: 100%;
  min-height: 2.25rem;
  padding: 2px 0;
  border-radius: 0.4rem;
  color: var(--ink);
  font-size: clamp(min(0.72rem, 3.8vw), 2.4vw, 0.85rem);
  font-weight: 700;
  line-height: 1;
  scroll-margin-bottom: 3.5rem;
}

[aria-selected="true"] .square {
  position: relative;
  box-shadow: 0 0 0 2px var(--ink);
}

/* This stays in sight when the grid is taller than the screen. */
.tally {
  position: sticky;
  bottom: 0.3rem;
  margin: 0;
  padding: 0.3rem;
  border: 2px solid var(--ink);
  border-radius: 1rem;
  background: var(--butter);
  font-size: clamp(0.95rem, 3vw, 1.2rem);
  font-weight: 800;
  text-align: center;
}
