.book { display: grid; grid-column: 1 / -1; grid-template-columns: minmax(0, 56rem); justify-content: center; gap: 32px }
.book header { display: flex; flex-wrap: wrap; align-items: center; gap: 10px }
.book hgroup { margin-right: auto }
.book hgroup p { margin: 0; color: inherit }
.book h3 { margin: 0; font-size: 1.4rem; font-weight: 900 }
.book .sheet > button { justify-self: end }
.book p.panel { border: var(--rule); font-weight: 700 }

@media print {
  .book { display: block; print-color-adjust: exact }
  .book header { margin-bottom: 8px; padding: 0; border: 0; background: none; box-shadow: none }
  .book .sheet { max-width: 16cm; margin: 0 auto; zoom: 0.75; break-after: page }
}
