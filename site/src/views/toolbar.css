.tools { display: flex; gap: 8px; margin-left: auto }

h2 { margin: 0; font-weight: 800 }
p, ul { margin: 0.7em 0; color: inherit; font-size: 1rem }
ul { padding: 0; list-style: none }

.shows { display: grid; grid-template-columns: repeat(auto-fit, minmax(5.4rem, 1fr)); gap: 6px; margin-bottom: 14px }

.shows button {
  display: grid;
  grid-template-columns: 1fr 1fr;
  padding: 6px 3px;
  border: 2px solid var(--ink);
  border-radius: 10px;
  background: white;
  font-size: 0.85rem;
  text-align: center;
}

.shows button:hover { background: var(--gold) }
.shows strong { grid-column: span 2 }

/* A dialog that's taller than the screen opens at its button, with its title out of sight. */
@media (max-width: 420px) {
  p, ul { font-size: 0.9rem; line-height: 1.35 }
}
