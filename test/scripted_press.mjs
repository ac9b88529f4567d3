#!/usr/bin/env node
// A film has to come into view even if a script pressed its button, as one for voice control does.
// A page test's presses all count as a person's, so this drives Chromium itself.
import assert from "node:assert/strict";
import { inTab } from "./driver/chromium.mjs";

async function expectFilmInView(tab, route) {
  const isInView = await tab.inPage(() => {
    const caption = document.querySelector("#film .caption").getBoundingClientRect();
    const picture = document.querySelector("#film canvas").getBoundingClientRect();
    return caption.top >= 0 && picture.bottom <= innerHeight;
  });
  assert(isInView, `the film is out of view after ${route}`);
}

await inTab(async (tab) => {
  await tab.visit("/");
  await tab.press("Goat", "Spot 1", "Let him stumble!");
  await expectFilmInView(tab, "a new page");
  await tab.press("Page 1", "Watch again");
  await expectFilmInView(tab, "Watch again");
  await tab.press("Skip to the end", "Try another detail", "Mouse", "Spot 2", "Let him stumble!");
  await expectFilmInView(tab, "a change");
});
