#!/usr/bin/env node
// A film has to come into view even if a script pressed its button, as one for voice control does.
// A page test's presses all count as a person's, so this drives Chromium itself.
import assert from "node:assert/strict";
import { inPage, inTab, press, visit } from "./driver/chromium.mjs";

async function expectFilmInView(route) {
  const isInView = await inPage(() => {
    const caption = document.querySelector("#film .caption").getBoundingClientRect();
    const picture = document.querySelector("#film canvas").getBoundingClientRect();
    return caption.top >= 0 && picture.bottom <= innerHeight;
  });
  assert(isInView, `the film is out of view after ${route}`);
}

await inTab(async () => {
  await visit("/");
  await press("Goat", "Spot 1", "Let him stumble!");
  await expectFilmInView("a new page");
  await press("Page 1", "Watch again");
  await expectFilmInView("Watch again");
  await press("Skip to the end", "Try another detail", "Mouse", "Spot 2", "Let him stumble!");
  await expectFilmInView("a change");
});
