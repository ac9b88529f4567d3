@import "stet/look";

@palette { color: #d3322b; gray: warm }

:root {
  --ink: #2b1b2f;
  --paper: #fff8e7;
  --gold: #ffc633;
  --red: #d3322b;
  --caption: #ffeaa6;
  --pencil: #6d6273;
  --rule: 3px solid var(--ink);
  --font-sans: "Comic Sans MS", "Chalkboard SE", "Comic Neue", ui-rounded, "Trebuchet MS", sans-serif;
  --font-heading: var(--font-sans);
}

body {
  color: var(--ink);
  background: radial-gradient(#ecd3a2 1.2px, transparent 1.6px) 0 0 / 10px 10px, #f9e9c4;
}

canvas { display: block; width: 100% }

/* The three forces. art/colors.stet has the same colors. */
.push { --force: #c9480a }
.fright { --force: #7d35c4 }
.bounce { --force: #077d6b }

.force {
  display: inline-grid;
  place-items: center;
  flex: none;
  width: 1.35em;
  height: 1.35em;
  border-radius: 50%;
  color: white;
  background: var(--force);
  vertical-align: -0.3em;
}

.force svg { width: 68%; height: 68%; stroke-width: 2.6 }
.force-name { color: var(--force); font-weight: 700; white-space: nowrap }
.force-name .force { margin-right: 0.2em; vertical-align: middle }
.recipe, .causes { display: inline-flex; align-items: center; gap: 0.1em; line-height: 1 }
