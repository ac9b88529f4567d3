#!/usr/bin/env node
// Wipes every canvas of the built site, as a reset of the browser's graphics does, and expects each
// to be painted again as it was. A page test can't wipe a canvas, so this drives Chromium itself.
import assert from "node:assert/strict";
import { inTab } from "./driver/chromium.mjs";

// Returns a checksum of each canvas's pixels, which is 0 for a blank one. It reads a copy, since
// Chromium draws a little differently on a canvas that has often been read.
function checksums() {
  return [...document.querySelectorAll("canvas")].map((canvas) => {
    const copy = new OffscreenCanvas(canvas.width, canvas.height).getContext("2d");
    copy.drawImage(canvas, 0, 0);
    const pixels = new Int32Array(copy.getImageData(0, 0, canvas.width, canvas.height).data.buffer);
    return pixels.reduce((sum, pixel) => (Math.imul(sum, 31) + pixel) | 0, 0);
  });
}

function wipe() {
  for (const canvas of document.querySelectorAll("canvas")) {
    canvas.dispatchEvent(new Event("contextlost", { cancelable: true }));
    canvas.getContext("2d").reset();
  }
}

function restore() {
  for (const canvas of document.querySelectorAll("canvas")) {
    canvas.dispatchEvent(new Event("contextrestored"));
  }
}

async function expectPicturesBack(tab, screen) {
  const before = await tab.inPage(checksums);
  await tab.inPage(wipe);
  await tab.inPage(restore);
  const after = await tab.inPage(checksums);
  const back = after.filter((sum, i) => sum !== 0 && sum === before[i]).length;
  console.log(`${screen}: ${back} of ${before.length} pictures came back`);
  if (back === 0 || back < before.length) process.exitCode = 1;
}

async function expectParrotWaiting(tab) {
  const ring = await tab.inPage(() => document.querySelector(".earlier canvas").ariaLabel);
  assert.match(ring, /parrot on spot 10\.$/);
}

await inTab(async (tab) => {
  await tab.visit("/");
  await tab.press("New comic", "Monday", "Goat", "Spot 1", "Let him stumble!", "Turn the page");
  await tab.press("Peek", "Parrot", "Spot 10", "Page 1");
  await expectPicturesBack(tab, "a page that's being read");
  await tab.press("Turn the page");
  await expectParrotWaiting(tab);
  await expectPicturesBack(tab, "a page that's being planned");
  await expectParrotWaiting(tab);

  // These are all the other screens. A picture that has changed has to come back as it is now.
  await tab.press("Mop", "Spot 9");
  await expectPicturesBack(tab, "the same page with another draft");
  await tab.press("Page 1", "Try another detail", "Parrot", "Spot 10");
  await expectPicturesBack(tab, "a page that's being changed, with its preview");
  await tab.press("New comic");
  await expectPicturesBack(tab, "the choice of nights");

  const finished = "v2.monday.goat1.ball7.elephant3.balloon1.mouse5.mop1";
  await tab.inPage((code) => localStorage.setItem("comic", JSON.stringify(code)), finished);
  await tab.visit("/");
  await expectPicturesBack(tab, "the ending");
  await tab.press("Read your whole comic");
  await expectPicturesBack(tab, "the whole comic");
  await tab.visit(`/?comic=${finished}`);
  await expectPicturesBack(tab, "a friend's comic");
});
