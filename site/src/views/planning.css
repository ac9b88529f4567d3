/* These line up with the spots in art/layout.stet: ten of 104 units, in a tent 1200 wide. */
.spots { position: absolute; inset: 66% 6.667% 0; display: grid; grid-template-columns: repeat(10, minmax(0, 1fr)) }

.spot {
  display: flex;
  flex-direction: column;
  align-items: center;
  justify-content: end;
  gap: 1px;
  min-height: 0;
  padding: 0 0 2px;
  border: 2px dashed transparent;
  border-radius: 12px 12px 0 0;
  background: none;
  font-size: 1.6cqw;
  line-height: 1.1;
  cursor: pointer;
}

.spot:hover { border-color: rgb(43 27 47 / 0.3) }
.inviting .free, .free[aria-pressed="true"] { border-color: var(--ink); background: rgb(255 255 255 / 0.4) }
.inviting .free { margin-inline: 4px; border-color: rgb(43 27 47 / 0.45) }
.inviting .free:hover { background: rgb(255 255 255 / 0.7) }
.digit { font-size: max(1em, 11px); font-weight: 800 }
.tag { display: flex; font-size: 0.84em }

.forecast { display: flex; flex-wrap: wrap; align-items: center; gap: 8px 16px; padding: 8px 14px }
.facts { flex: 1 1 22rem }
h2 { margin: 0 0 3px; font-size: 1rem; font-weight: 800; letter-spacing: 0; text-wrap: wrap }
h2 span { font-weight: 400 }
ol { margin: 0; padding-left: 1.3em; font-size: 0.95rem; line-height: 1.5 }
li { margin: 0 }

.controls { display: grid; flex: 0 1 23.5rem; grid-template-columns: auto auto 1fr; align-items: center; gap: 4px 8px; margin-left: auto }

.controls .aside { grid-column: 1 / -1; margin-top: 4px }

.controls p {
  display: grid;
  grid-column: 1 / -1;
  align-items: center;
  min-height: 2.4em;
  margin: 0;
  font-weight: 700;
  line-height: 1.2;
  text-align: center;
}

.leftovers .caption { padding-block: 2px; font-size: 0.85rem; font-weight: 700 }
.digits { display: grid; grid-template-columns: repeat(10, minmax(0, 1fr)); background: #fbdf9f; font-size: 0.75rem; font-weight: 800; line-height: 1.3; text-align: center }

/* Beside the page it goes under the cards, so that they stay where they are. */
@media (min-width: 1041px) {
  .leftovers { order: 1 }
}

@media (max-width: 640px) {
  .spots { top: 55% }
  .spot { padding: 0; border-width: 1px; font-size: 1.85cqw }
  .inviting .free { margin-inline: 1px }
  .digit { font-size: 10px; line-height: 1 }
  .forecast { gap: 8px; padding: 6px 8px 8px }
  h2, ol, .controls p { font-size: 0.85rem }
  .controls { flex-grow: 1; padding-top: 6px; border-top: 2px dashed var(--pencil) }
  .controls p { min-height: 2em }
}

/* The three buttons share a row, so here they're squeezed, and the last may take two lines. */
@media (max-width: 420px) {
  .controls { column-gap: 6px }
  .controls button { gap: 4px; padding-inline: 6px; white-space: normal }
  .controls .primary { font-size: 0.95rem; line-height: 1.1 }
}
