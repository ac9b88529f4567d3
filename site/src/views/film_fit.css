/* How a film is fitted to the window. film_fit.stet adds .fitted and --skip-box-height once one plays. */
:root {
  --gap-above-film: 8px;
  --gap-below-skip-box: 6px;

  /* This much of the film's panel may go out of sight. It's less than the panel's frame, --rule. */
  --spare-frame: 2px;
}

/* 1. The page scrolls until the film is at the top of the window. */
.sheet :global(.film) { scroll-margin-top: var(--gap-above-film) }

/* 2. The picture shrinks if it would end below the window, or behind what covers the window's foot. */
@media screen {
  .fitted :global(.film) {
    display: flex;
    flex-direction: column;
    max-height: calc(100svh - var(--gap-above-film) - var(--covered, 0px) + var(--spare-frame));
    background: var(--ink);
  }

  .fitted :global(.film canvas) { align-self: center; width: auto; max-width: 100%; min-height: 0; object-fit: contain }
}

/* As the picture shrank, the browser would scroll to hold what's under it still. */
:global(.desk):has(.fitted) { overflow-anchor: none }

/* 3. In a narrow window, the box with Skip keeps to the window's foot, and so covers it. */
@media screen and (max-width: 1040px) {
  :global(.closing) { position: sticky; bottom: var(--gap-below-skip-box); z-index: 2 }
  .fitted { --covered: calc(var(--skip-box-height) + var(--gap-below-skip-box)) }
}

/* On a phone that's on its side, that box would hide the whole page once it has a list of changes. */
@media screen and (max-height: 480px) {
  :global(.closing):has(:global(ul)) { position: static }
}

/* 4. In a wide window, the boxes are beside the page, and can't hang below its foot. With eight
   cards they're 39rem high, so a lower film and strip would push Skip off the top of the window.
   The lowest film is 18rem, in a window of 300px, and the strip makes up the other 21rem. A window
   of over 42rem needs none of this, since it holds the boxes and the margin below them at once. */
@media screen and (min-width: 1041px) and (max-height: 42rem) {
  .fitted :global(.strip) { align-content: start; min-height: 21rem }
}
