.prop-box { display: grid; grid-template-columns: minmax(0, 1fr); gap: 10px }

header { display: flex; align-items: center; gap: 10px; font-size: 0.85rem }
h2 { margin: 0 auto 0 0; font-size: 1.1rem; font-weight: 800 }

.cards { display: grid; grid-template-columns: repeat(auto-fill, minmax(10.85rem, 1fr)); gap: 6px }

.prop-card {
  display: grid;
  grid-template-columns: 56px minmax(0, 1fr);
  align-content: center;
  align-items: center;
  gap: 1px 4px;
  padding: 4px;
  border: 2px solid var(--ink);
  border-radius: 10px;
  background: white;
  text-align: left;
  line-height: 1.2;
  white-space: nowrap;
  transition: rotate 120ms, background 120ms;
}

.prop-card :global(canvas) { grid-row: span 3 }
.prop-card strong { max-width: 100%; overflow: hidden; font-size: 0.84rem; text-overflow: ellipsis }
.prop-card small { font-size: 0.74rem; color: var(--pencil) }
.prop-card:hover { background: var(--caption) }
.prop-card[aria-pressed="true"] { background: var(--gold); box-shadow: 3px 3px 0 var(--ink); rotate: -1.5deg }
.prop-card[aria-pressed="true"] small { color: inherit }

.prop-card.in-ring { position: relative; border-style: dashed; border-color: var(--pencil); background: none }
.in-ring :global(canvas) { opacity: 0.4 }

.in-ring::after {
  content: "in the ring";
  position: absolute;
  top: 38%;
  left: 2px;
  padding: 1px 4px;
  border-radius: 4px;
  color: white;
  background: var(--ink);
  font-size: 0.68rem;
  rotate: -12deg;
}

.properties { min-height: 4.2em; margin: 0; font-size: 0.9rem; line-height: 1.35 }

/* On a phone the cards are one row that scrolls, so that the panel stays in sight. */
@media (max-width: 640px) {
  .prop-box { gap: 4px }
  .cards { display: flex; padding: 4px 4px 8px; overflow-x: auto }
  .prop-card { flex: 0 0 6rem; grid-template-columns: minmax(0, 1fr); justify-items: center; padding: 3px 2px }
  .prop-card :global(canvas) { width: 48px }
  .prop-card strong { font-size: 0.74rem }
  .prop-card small { font-size: 0.68rem }
  .in-ring::after { top: 20%; left: 18% }
}
