@import "stet/look";

@palette { color: #d3322b; gray: warm }

:root {
  --ink: #2b1b2f;
  --paper: #fff8e7;
  --gold: #ffc633;
  --red: #d3322b;
  --caption: #ffeaa6;
  --pencil: #6d6273;
  --rule: 3px solid var(--ink);
  --font-sans: "Comic Sans MS", "Chalkboard SE", "Comic Neue", ui-rounded, "Trebuchet MS", sans-serif;
  --font-heading: var(--font-sans);
}

html {
  color: var(--ink);
  background: radial-gradient(#ecd3a2 1.2px, transparent 1.6px) 0 0 / 10px 10px, #f9e9c4;
}

@media (prefers-reduced-motion: no-preference) {
  html { scroll-behavior: smooth }
}

canvas { display: block; width: 100% }

/* The three forces. art/colors.stet has the same colors. */
.push { --force: #c9480a }
.fright { --force: #7d35c4 }
.bounce { --force: #077d6b }

.force {
  display: inline-grid;
  place-items: center;
  flex: none;
  width: 1.35em;
  height: 1.35em;
  border-radius: 50%;
  color: white;
  background: var(--force);
  vertical-align: -0.3em;
}

.force svg { width: 68%; height: 68%; stroke-width: 2.6 }
.force-name { color: var(--force); font-weight: 700; white-space: nowrap }
.force-name .force { margin-right: 0.2em; vertical-align: middle }
.recipe, .causes { display: inline-flex; align-items: center; gap: 0.1em; line-height: 1 }

/* The frame. */
body { color: inherit; background: none }
.app { max-width: 1400px; margin: 0 auto; padding: 10px 20px 40px; color: var(--ink); background: none }
.masthead { display: flex; flex-wrap: wrap; align-items: center; gap: 8px 24px; margin-bottom: 10px }

.masthead h1 { margin: 0; font-size: 1rem; font-weight: 800; line-height: 1; rotate: -2deg }

.masthead em {
  display: block;
  color: var(--red);
  font-size: 2.1rem;
  font-style: normal;
  font-weight: 900;
  text-shadow: 2px 2px 0 var(--gold);
}

.desk { display: grid; grid-template-columns: minmax(0, 1fr) 384px; align-items: start; gap: 20px; outline: none }

/* A page of the comic. */
.sheet { display: grid; grid-template-columns: minmax(0, 1fr); gap: 10px; margin: 0 }
.panel { margin: 0; overflow: hidden; border: var(--rule); border-radius: 4px; background: white }

.caption {
  margin: 0;
  padding: 5px 12px;
  border-bottom: 2px solid var(--ink);
  color: inherit;
  background: var(--caption);
  font-size: 1rem;
  text-align: left;
}

.big-title { margin: 0; color: var(--red); font-size: 1.7rem; font-weight: 900; text-shadow: 2px 2px 0 var(--gold) }

button:not(.plain) {
  border: 2px solid var(--ink);
  border-radius: 10px;
  box-shadow: 2px 2px 0 var(--ink);
  font-weight: 700;
}

button:not(.plain, .primary) { color: var(--ink); background: white }
button:not(.plain, .primary):hover { background: var(--caption) }
button:not(.plain, .primary)[aria-pressed="true"] { background: var(--gold) }
button:not(.plain):active { translate: 2px 2px; box-shadow: none }
button.primary { min-height: 2.6rem; font-size: 1.05rem }

/* What sits beside the page. */
.side { position: sticky; top: 8px; display: grid; grid-template-columns: minmax(0, 1fr); gap: 16px }

.box {
  padding: 12px;
  border: var(--rule);
  border-radius: 14px;
  background: var(--paper);
  box-shadow: 5px 5px 0 var(--ink);
}

.warning { grid-column: 1 / -1; margin: 0; color: inherit; background: var(--caption); font-weight: 700 }

@media screen and (max-width: 1040px) {
  .desk { display: flex; flex-direction: column; align-items: stretch; gap: 12px }
  .side { display: contents }
}

@media screen and (max-width: 640px) {
  .app { padding: 8px 8px 24px }
  .masthead h1 { font-size: 0.8rem }
  .masthead em { font-size: 1.5rem }
  .caption { padding: 4px 8px; font-size: 0.88rem; line-height: 1.25 }
  .box { padding: 8px; box-shadow: 3px 3px 0 var(--ink) }
}

dialog.box { width: min(36rem, 100vw - 24px); max-width: none; padding: 20px; color: var(--ink) }

@media print {
  html { background: none }
  .masthead, .warning, button { display: none }
  .app { padding: 0 }
  .desk { display: block }
  .side { display: none }
}
