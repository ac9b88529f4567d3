#!/usr/bin/env node
// Wipes every canvas of the built site, as a reset of the browser's graphics does, and expects each
// to be painted again as it was. A page test can't wipe a canvas, so this drives Chromium itself.
import assert from "node:assert/strict";
import { spawn } from "node:child_process";
import { once } from "node:events";
import { mkdtemp, readFile, rm } from "node:fs/promises";
import { createServer } from "node:http";
import { tmpdir } from "node:os";
import { extname, join } from "node:path";
import { setTimeout as sleep } from "node:timers/promises";

const types = { ".html": "text/html", ".js": "text/javascript", ".svg": "image/svg+xml" };
const server = createServer(async (request, response) => {
  const path = new URL(request.url, "http://site").pathname.replace(/\/$/, "/index.html");
  const body = await readFile(join(process.env.SITE, path)).catch(() => null);
  response.writeHead(body ? 200 : 404, { "content-type": types[extname(path)] ?? "text/plain" });
  response.end(body);
});
await once(server.listen(0, "127.0.0.1"), "listening");

// With less motion nothing sways, so no picture is painted again for another reason.
const profile = await mkdtemp(join(tmpdir(), "graphics-reset-"));
const chromium = spawn(
  process.env.CHROME_PATH ?? process.env.CHROME ?? "chromium",
  [
    "--headless", "--remote-debugging-pipe", "--force-prefers-reduced-motion",
    `--user-data-dir=${profile}`, ...(process.getuid() === 0 ? ["--no-sandbox"] : []),
  ],
  { stdio: ["ignore", "ignore", "ignore", "pipe", "pipe"], timeout: 180_000 },
);
const closed = once(chromium, "close");

// DevTools' messages are JSON, each ended by a zero byte.
const awaited = new Map();
let unread = "", lastId = 0, sessionId;
chromium.stdio[4].setEncoding("utf8").on("data", (text) => {
  const messages = (unread + text).split("\0");
  unread = messages.pop();
  for (const message of messages.map((it) => JSON.parse(it))) awaited.get(message.id)?.(message);
});

async function send(method, params) {
  const reply = new Promise((resolve) => awaited.set(++lastId, resolve));
  chromium.stdio[3].write(JSON.stringify({ id: lastId, method, params, sessionId }) + "\0");
  const { result, error } = await Promise.race([reply, closed.then(() => ({ error: "closed" }))]);
  assert.equal(error ?? result.exceptionDetails, undefined, `${method} failed`);
  return result;
}

// Runs a function in the page, and then lets the page draw.
async function inPage(action, ...values) {
  const expression = `(async (result) => {
    for (let i = 0; i < 2; i++) await new Promise(requestAnimationFrame);
    return result;
  })((${action})(...${JSON.stringify(values)}))`;
  const options = { expression, awaitPromise: true, returnByValue: true };
  return (await send("Runtime.evaluate", options)).result.value;
}

async function visit(address) {
  await send("Page.navigate", { url: `http://127.0.0.1:${server.address().port}${address}` });
  while (!(await inPage(() => document.querySelector("canvas") !== null))) await sleep(50);
}

// Each button is named by the start of its label.
async function press(...labels) {
  for (const label of labels) {
    await inPage((label) => {
      const buttons = [...document.querySelectorAll("button")];
      buttons.find((it) => (it.ariaLabel ?? it.textContent).startsWith(label)).click();
    }, label);
  }
}

// Returns a checksum of each canvas's pixels, which is 0 for a blank one. It reads a copy, since
// Chromium draws a little differently on a canvas that has often been read.
function checksums() {
  return [...document.querySelectorAll("canvas")].map((canvas) => {
    const copy = new OffscreenCanvas(canvas.width, canvas.height).getContext("2d");
    copy.drawImage(canvas, 0, 0);
    const pixels = new Int32Array(copy.getImageData(0, 0, canvas.width, canvas.height).data.buffer);
    return pixels.reduce((sum, pixel) => (Math.imul(sum, 31) + pixel) | 0, 0);
  });
}

function wipe() {
  for (const canvas of document.querySelectorAll("canvas")) {
    canvas.dispatchEvent(new Event("contextlost", { cancelable: true }));
    canvas.getContext("2d").reset();
  }
}

function restore() {
  for (const canvas of document.querySelectorAll("canvas")) {
    canvas.dispatchEvent(new Event("contextrestored"));
  }
}

async function expectPicturesBack(screen) {
  const before = await inPage(checksums);
  await inPage(wipe);
  await inPage(restore);
  const back = (await inPage(checksums)).filter((sum, i) => sum !== 0 && sum === before[i]).length;
  console.log(`${screen}: ${back} of ${before.length} pictures came back`);
  if (back === 0 || back < before.length) process.exitCode = 1;
}

async function expectParrotWaiting() {
  const ring = await inPage(() => document.querySelector(".earlier canvas").ariaLabel);
  assert.match(ring, /parrot on spot 10\.$/);
}

try {
  const { targetId } = await send("Target.createTarget", { url: "about:blank" });
  ({ sessionId } = await send("Target.attachToTarget", { targetId, flatten: true }));

  await visit("/");
  await press("New comic", "Monday", "Goat", "Spot 1", "Let him stumble!", "Turn the page");
  await press("Peek", "Parrot", "Spot 10", "Page 1");
  await expectPicturesBack("a page that's being read");
  await press("Turn the page");
  await expectParrotWaiting();
  await expectPicturesBack("a page that's being planned");
  await expectParrotWaiting();

  // These are all the other screens. A picture that has changed has to come back as it is now.
  await press("Mop", "Spot 9");
  await expectPicturesBack("the same page with another draft");
  await press("Page 1", "Try another detail", "Parrot", "Spot 10");
  await expectPicturesBack("a page that's being changed, with its preview");
  await press("New comic");
  await expectPicturesBack("the choice of nights");

  const finished = "v2.monday.goat1.ball7.elephant3.balloon1.mouse5.mop1";
  await inPage((code) => localStorage.setItem("comic", JSON.stringify(code)), finished);
  await visit("/");
  await expectPicturesBack("the ending");
  await press("Read your whole comic");
  await expectPicturesBack("the whole comic");
  await visit(`/?comic=${finished}`);
  await expectPicturesBack("a friend's comic");
} finally {
  chromium.kill();
  await closed;
  server.close();
  await rm(profile, { recursive: true, force: true, maxRetries: 10 });
}
