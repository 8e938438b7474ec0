// Serves the built site, and drives one tab of a real Chromium, for the scripts in test/.
import assert from "node:assert/strict";
import { spawn } from "node:child_process";
import { once } from "node:events";
import { mkdtempSync, rmSync } from "node:fs";
import { readFile } from "node:fs/promises";
import { createServer } from "node:http";
import { tmpdir } from "node:os";
import { extname, join } from "node:path";

const types = { ".html": "text/html", ".js": "text/javascript", ".css": "text/css" };

const server = createServer(async (request, response) => {
  const path = new URL(request.url, "http://site").pathname.replace(/\/$/, "/index.html");
  const body = await readFile(join(process.env.SITE, path)).catch(() => null);
  response.writeHead(body ? 200 : 404, { "content-type": types[extname(path)] ?? "text/plain" });
  response.end(body ?? "missing");
}).listen(0, "127.0.0.1");
await once(server, "listening");
const site = `http://127.0.0.1:${server.address().port}`;

const profile = mkdtempSync(join(tmpdir(), "pudding-"));
const chromium = spawn(
  process.env.CHROME_PATH ?? process.env.CHROME ?? "chromium",
  ["--headless", "--no-sandbox", "--remote-debugging-pipe", `--user-data-dir=${profile}`],
  { stdio: ["ignore", "ignore", "ignore", "pipe", "pipe"], timeout: 240_000 },
);

// Chromium's messages are JSON, and each ends in a zero byte.
const waiting = new Map();
let unread = "";
chromium.stdio[4].setEncoding("utf8").on("data", (text) => {
  const messages = (unread + text).split("\0");
  unread = messages.pop();
  for (const message of messages.map((one) => JSON.parse(one))) {
    waiting.get(message.id ?? message.method)?.(message.result);
  }
});
const exited = once(chromium, "exit");
const next = (key) =>
  Promise.race([
    new Promise((resolve) => waiting.set(key, resolve)),
    exited.then(() => assert.fail("Chromium has gone")),
  ]);

let sent = 0;
let sessionId;
export function send(method, params = {}) {
  chromium.stdio[3].write(JSON.stringify({ id: ++sent, sessionId, method, params }) + "\0");
  return next(sent);
}

export async function run(expression) {
  const options = { awaitPromise: true, returnByValue: true };
  const reply = await send("Runtime.evaluate", { expression, ...options });
  assert.equal(reply.exceptionDetails, undefined);
  return reply.result.value;
}

export async function visit(address) {
  await Promise.all([next("Page.loadEventFired"), send("Page.navigate", { url: site + address })]);
}

// The page's clock, once it has drawn `selector` and painted a frame of it.
export const shown = (selector) =>
  run(`(async () => {
    do await new Promise(requestAnimationFrame); while (!document.querySelector(\`${selector}\`));
    await new Promise(requestAnimationFrame);
    return performance.now();
  })()`);

// The keys are as the site's storage has them, for someone who isn't signed in.
export const store = (key, value) =>
  run(`localStorage.setItem("stet-account/:unsent/${key}", '${JSON.stringify(value)}')`);

// The tab starts at an empty page of the site, so that `steps` can fill its storage.
export async function on_phone(steps) {
  try {
    const { targetId } = await send("Target.createTarget", { url: "about:blank" });
    ({ sessionId } = await send("Target.attachToTarget", { targetId, flatten: true }));
    await send("Page.enable");
    const phone = { width: 390, height: 800, deviceScaleFactor: 1, mobile: true };
    await send("Emulation.setDeviceMetricsOverride", phone);
    await send("Emulation.setTouchEmulationEnabled", { enabled: true });
    await visit("/missing");
    await steps();
  } finally {
    chromium.kill();
    await exited;
    server.close();
    rmSync(profile, { recursive: true, force: true, maxRetries: 5 });
  }
}
