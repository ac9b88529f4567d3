// Opens the built site in Chromium, for the scripts that do what a page test can't.
import assert from "node:assert/strict";
import { spawn } from "node:child_process";
import { once } from "node:events";
import { mkdtemp, readFile, rm } from "node:fs/promises";
import { createServer } from "node:http";
import { tmpdir } from "node:os";
import { extname, join } from "node:path";
import { setTimeout as sleep } from "node:timers/promises";

// Starts a server and a browser, gives a script's steps a new tab, and then stops them both.
export async function inTab(steps) {
  const server = await serveSite();
  const chromium = await startChromium();
  try {
    await steps(await openTab(chromium, `http://127.0.0.1:${server.address().port}`));
  } finally {
    await chromium.stop();
    server.close();
  }
}

async function serveSite() {
  const types = { ".html": "text/html", ".js": "text/javascript", ".svg": "image/svg+xml" };
  const server = createServer(async (request, response) => {
    const path = new URL(request.url, "http://site").pathname.replace(/\/$/, "/index.html");
    const body = await readFile(join(process.env.SITE, path)).catch(() => null);
    response.writeHead(body ? 200 : 404, { "content-type": types[extname(path)] ?? "text/plain" });
    response.end(body);
  });
  await once(server.listen(0, "127.0.0.1"), "listening");
  return server;
}

async function startChromium() {
  // With less motion nothing sways or glides, and a film plays only for "Watch again".
  const flags = ["--headless", "--remote-debugging-pipe", "--force-prefers-reduced-motion"];

  // Chromium won't start as root with its sandbox on, and a container's user is often root. Without
  // the sandbox, a page that exploited Chromium would have root's permissions, so the tab only ever
  // visits this project's own site.
  if (process.getuid() === 0) flags.push("--no-sandbox");

  const profile = await mkdtemp(join(tmpdir(), "comic-test-"));
  const child = spawn(
    process.env.CHROME_PATH ?? process.env.CHROME ?? "chromium",
    [...flags, `--user-data-dir=${profile}`],
    { stdio: ["ignore", "ignore", "ignore", "pipe", "pipe"], timeout: 180_000 },
  );
  const closed = once(child, "close");

  // DevTools' messages are JSON, each ended by a zero byte.
  const awaited = new Map();
  let unread = "", lastId = 0;
  child.stdio[4].setEncoding("utf8").on("data", (text) => {
    const messages = (unread + text).split("\0");
    unread = messages.pop();
    for (const message of messages.map((it) => JSON.parse(it))) awaited.get(message.id)?.(message);
  });

  async function send(method, params, sessionId) {
    const reply = new Promise((resolve) => awaited.set(++lastId, resolve));
    child.stdio[3].write(JSON.stringify({ id: lastId, method, params, sessionId }) + "\0");
    const { result, error } = await Promise.race([reply, closed.then(() => ({ error: "closed" }))]);
    assert.equal(error ?? result.exceptionDetails, undefined, `${method} failed`);
    return result;
  }

  async function stop() {
    child.kill();
    await closed;
    await rm(profile, { recursive: true, force: true, maxRetries: 10 });
  }

  return { send, stop };
}

async function openTab({ send }, origin) {
  const { targetId } = await send("Target.createTarget", { url: "about:blank" });
  const { sessionId } = await send("Target.attachToTarget", { targetId, flatten: true });

  // Runs a function in the page, and then lets the page draw.
  async function inPage(action, ...values) {
    const expression = `(async (result) => {
      for (let i = 0; i < 2; i++) await new Promise(requestAnimationFrame);
      return result;
    })((${action})(...${JSON.stringify(values)}))`;
    const options = { expression, awaitPromise: true, returnByValue: true };
    return (await send("Runtime.evaluate", options, sessionId)).result.value;
  }

  async function visit(address) {
    await send("Page.navigate", { url: origin + address }, sessionId);
    while (!(await inPage(() => document.querySelector("canvas") !== null))) await sleep(50);
  }

  // Each button is named by the start of its label.
  async function press(...labels) {
    for (const label of labels) {
      await inPage((label) => {
        const buttons = [...document.querySelectorAll("button")];
        buttons.find((it) => (it.ariaLabel ?? it.textContent).startsWith(label)).click();
      }, label);
    }
  }

  return { inPage, visit, press };
}
