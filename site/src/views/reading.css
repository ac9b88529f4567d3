.sheet :global(.film) { scroll-margin-top: 8px }

/* The picture shrinks if it would end below the window, or behind what covers the window's foot. Only
   the panel's frame may go there, so 2px of the 8px above it are given back. */
@media screen {
  .fitted :global(.film) { display: flex; flex-direction: column; max-height: calc(100svh - 6px - var(--covered, 0px)); background: var(--ink) }
  .fitted :global(.film canvas) { align-self: center; width: auto; max-width: 100%; min-height: 0; object-fit: contain }
}

/* As the picture shrank, the browser would scroll to hold what's under it still. */
:global(.desk):has(.fitted) { overflow-anchor: none }

.closing { display: flex; flex-wrap: wrap; align-content: space-between; gap: 8px; min-height: 11rem }
.closing p { flex: 1 1 100%; margin: 0; font-size: 1.05rem; font-weight: 700; line-height: 1.3 }
.closing ul { flex: 1 1 100%; margin: 0; padding: 4px 8px 4px 1.6em; border-radius: 8px; background: var(--caption); line-height: 1.3 }
.closing li { margin: 0; color: var(--ink) }
.closing button { flex: 1 1 auto }
.closing .primary { flex-basis: 100% }

/* Beside the page, the boxes can't hang below its foot. With eight cards and a low strip, that would
   push Skip off the top of a short window. */
@media screen and (min-width: 1041px) and (max-height: 42rem) {
  .fitted :global(.strip) { align-content: start; min-height: 21rem }
}

/* Here the box changes height, so Skip keeps to the first column, and what changes a page to the second. */
@media screen and (max-width: 1040px) {
  .fitted { --covered: calc(var(--skip-box-height) + 6px) }
  .closing { position: sticky; bottom: 6px; z-index: 2; min-height: 0 }
  .closing { display: grid; grid-template-columns: repeat(3, minmax(0, 1fr)); align-items: center }
  .closing p, .closing ul { grid-column: 1 / -1 }
  .closing ul { max-height: 30vh; overflow-y: auto }
  .closing button + p { grid-column-start: 2 }
  .closing button { padding-inline: 4px; white-space: normal }
  .closing .primary { order: 1 }
  .closing .undo { grid-column-start: 2; order: 2 }
}

/* On a phone that's on its side, a box with a list would hide the whole page. */
@media screen and (max-height: 480px) {
  .closing:has(ul) { position: static }
  .closing ul { max-height: none }
}

@media screen and (max-width: 640px) {
  .closing p, .closing ul { font-size: 0.9rem }
}

@media screen and (max-width: 480px) {
  .closing { grid-template-columns: repeat(2, minmax(0, 1fr)) }
  .closing:not(:has(.undo)) .primary { grid-column: 1 / -1 }
}
