// Opens the built site in Chromium, for the scripts that do what a page test can't.
import assert from "node:assert/strict";
import { spawn } from "node:child_process";
import { once } from "node:events";
import { mkdtemp, readFile, rm } from "node:fs/promises";
import { createServer } from "node:http";
import { tmpdir } from "node:os";
import { extname, join } from "node:path";
import { setTimeout as sleep } from "node:timers/promises";

const types = { ".html": "text/html", ".js": "text/javascript", ".svg": "image/svg+xml" };
const server = createServer(async (request, response) => {
  const path = new URL(request.url, "http://site").pathname.replace(/\/$/, "/index.html");
  const body = await readFile(join(process.env.SITE, path)).catch(() => null);
  response.writeHead(body ? 200 : 404, { "content-type": types[extname(path)] ?? "text/plain" });
  response.end(body);
});
await once(server.listen(0, "127.0.0.1"), "listening");

// With less motion nothing sways or glides, and a film plays only for "Watch again".
const profile = await mkdtemp(join(tmpdir(), "comic-test-"));
const chromium = spawn(
  process.env.CHROME_PATH ?? process.env.CHROME ?? "chromium",
  [
    "--headless", "--remote-debugging-pipe", "--force-prefers-reduced-motion",
    `--user-data-dir=${profile}`, ...(process.getuid() === 0 ? ["--no-sandbox"] : []),
  ],
  { stdio: ["ignore", "ignore", "ignore", "pipe", "pipe"], timeout: 180_000 },
);
const closed = once(chromium, "close");

// DevTools' messages are JSON, each ended by a zero byte.
const awaited = new Map();
let unread = "", lastId = 0, sessionId;
chromium.stdio[4].setEncoding("utf8").on("data", (text) => {
  const messages = (unread + text).split("\0");
  unread = messages.pop();
  for (const message of messages.map((it) => JSON.parse(it))) awaited.get(message.id)?.(message);
});

async function send(method, params) {
  const reply = new Promise((resolve) => awaited.set(++lastId, resolve));
  chromium.stdio[3].write(JSON.stringify({ id: lastId, method, params, sessionId }) + "\0");
  const { result, error } = await Promise.race([reply, closed.then(() => ({ error: "closed" }))]);
  assert.equal(error ?? result.exceptionDetails, undefined, `${method} failed`);
  return result;
}

// Runs a function in the page, and then lets the page draw.
export async function inPage(action, ...values) {
  const expression = `(async (result) => {
    for (let i = 0; i < 2; i++) await new Promise(requestAnimationFrame);
    return result;
  })((${action})(...${JSON.stringify(values)}))`;
  const options = { expression, awaitPromise: true, returnByValue: true };
  return (await send("Runtime.evaluate", options)).result.value;
}

export async function visit(address) {
  await send("Page.navigate", { url: `http://127.0.0.1:${server.address().port}${address}` });
  while (!(await inPage(() => document.querySelector("canvas") !== null))) await sleep(50);
}

// Each button is named by the start of its label.
export async function press(...labels) {
  for (const label of labels) {
    await inPage((label) => {
      const buttons = [...document.querySelectorAll("button")];
      buttons.find((it) => (it.ariaLabel ?? it.textContent).startsWith(label)).click();
    }, label);
  }
}

// Runs a script's steps in a new tab, and then closes the browser.
export async function inTab(steps) {
  try {
    const { targetId } = await send("Target.createTarget", { url: "about:blank" });
    ({ sessionId } = await send("Target.attachToTarget", { targetId, flatten: true }));
    await steps();
  } finally {
    chromium.kill();
    await closed;
    server.close();
    await rm(profile, { recursive: true, force: true, maxRetries: 10 });
  }
}
