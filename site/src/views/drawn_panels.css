.film .caption { font-weight: 700 }
.film.saved .caption { color: white; background: #077d6b }

.strip { display: flex; flex-wrap: wrap; gap: 10px; margin: 0; padding: 0; list-style: none }

.strip li {
  flex: 1 1 calc(100% / var(--across) - 10px);
  min-width: 0;
  margin: 0;
  background: var(--caption);
  transition: scale 200ms cubic-bezier(0.3, 1.8, 0.6, 1);
  break-inside: avoid;
}

/* A panel keeps its place while it waits, so that the page doesn't jump as the film plays. */
.strip .waiting { visibility: hidden; scale: 0.85 }
.strip p { margin: 0; padding: 5px 8px; border-top: 2px solid var(--ink); font-size: 0.86rem; line-height: 1.25 }

/* This is the link's number on the large panel. */
.strip p[data-link]::before {
  content: attr(data-link);
  display: inline-block;
  width: 1.25em;
  margin-right: 0.3em;
  border-radius: 50%;
  color: white;
  background: var(--ink);
  font-weight: 800;
  text-align: center;
}

@media screen and (max-width: 640px) {
  .strip li { flex-basis: 40% }
}
