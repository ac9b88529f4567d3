nav { flex: 1 1 0 }
ol { display: grid; grid-template-columns: repeat(6, minmax(0, 1fr)); gap: 6px; margin: 0; padding: 0; list-style: none }
li { margin: 0; color: var(--ink) }

/* The look would draw this list as breadcrumbs. */
li::before { content: none }

.ticket {
  display: grid;
  grid-template-columns: 42px 1fr;
  align-content: center;
  align-items: center;
  gap: 1px 4px;
  width: 100%;
  height: 100%;
  padding: 3px 4px;
  border: 2px solid var(--ink);
  border-radius: 8px;
  background: #ffd9cc;
  font-size: 0.8rem;
  line-height: 1.2;
  text-align: left;
  white-space: nowrap;
}

.ticket :global(canvas) { grid-row: span 2 }
.ticket small { color: inherit; font-size: 0.95em }
.saved { background: #c4efe0 }
.coming { background: white }
.coming[aria-disabled="true"] { border: 2px dashed var(--pencil); background: var(--paper); opacity: 1; cursor: help }

/* The stamp takes no room, so that Peek doesn't move the page. */
.preview { position: relative; border-style: dashed; background-image: repeating-linear-gradient(135deg, transparent 0 6px, rgb(255 255 255 / 0.55) 6px 12px) }
.stamp { position: absolute; top: -8px; right: 6px; padding: 0 3px; border-radius: 4px; color: white; background: var(--ink); font-size: 0.85em; font-weight: 700 }

.ticket[aria-current="true"] { box-shadow: 0 0 0 3px var(--gold), 0 0 0 5px var(--ink) }

@media (max-width: 1160px) {
  nav { flex-basis: 100%; order: 1 }
}

@media (max-width: 760px) {
  .ticket { grid-template-columns: 1fr; justify-items: center; padding: 2px 0; font-size: 0.68rem }
  .ticket :global(canvas) { width: 30px }
  .ticket small { font-size: 0.88em }
  .stamp { right: 50%; translate: 50% }
}

/* "Saved by 3" takes two lines here. Every ticket has room for them, so that the row keeps its height. */
@media (max-width: 374px) {
  ol { gap: 4px }
  .ticket small { min-height: 2.4em; max-width: 3.8em; text-align: center; white-space: normal }
  .coming small { max-width: none }
}
