.closing { display: flex; flex-wrap: wrap; align-content: space-between; gap: 8px; min-height: 11rem }
.closing p { flex: 1 1 100%; margin: 0; font-size: 1.05rem; font-weight: 700; line-height: 1.3 }
.closing ul { flex: 1 1 100%; margin: 0; padding: 4px 8px 4px 1.6em; border-radius: 8px; background: var(--caption); line-height: 1.3 }
.closing li { margin: 0; color: var(--ink) }
.closing button { flex: 1 1 auto }
.closing .primary { flex-basis: 100% }

/* Here the box changes height, so Skip keeps to the first column, and what changes a page to the second. */
@media screen and (max-width: 1040px) {
  .closing { display: grid; grid-template-columns: repeat(3, minmax(0, 1fr)); align-items: center; min-height: 0 }
  .closing p, .closing ul { grid-column: 1 / -1 }
  .closing ul { max-height: 30vh; overflow-y: auto }
  .closing button + p { grid-column-start: 2 }
  .closing button { padding-inline: 4px; white-space: normal }
  .closing .primary { order: 1 }
  .closing .undo { grid-column-start: 2; order: 2 }
}

/* Here a box with a list scrolls with the page (see film_fit.css), so the list can be whole. */
@media screen and (max-height: 480px) {
  .closing ul { max-height: none }
}

@media screen and (max-width: 640px) {
  .closing p, .closing ul { font-size: 0.9rem }
}

@media screen and (max-width: 480px) {
  .closing { grid-template-columns: repeat(2, minmax(0, 1fr)) }
  .closing:not(:has(.undo)) .primary { grid-column: 1 / -1 }
}
