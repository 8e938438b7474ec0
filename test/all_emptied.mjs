#!/usr/bin/env node
// Times the built site in Chromium, on a phone's screen, with all 200 picnics emptied. Page tests
// can't, since their clock is simulated. Each time is the best of five, as the machine may be busy.
import assert from "node:assert/strict";
import { spawn } from "node:child_process";
import { once } from "node:events";
import { mkdtempSync, readFileSync, rmSync } from "node:fs";
import { readFile } from "node:fs/promises";
import { createServer } from "node:http";
import { tmpdir } from "node:os";
import { extname, join } from "node:path";

const limit_ms = 1000;
const types = { ".html": "text/html", ".js": "text/javascript", ".css": "text/css" };

const server = createServer(async (request, response) => {
  const path = new URL(request.url, "http://site").pathname.replace(/\/$/, "/index.html");
  const body = await readFile(join(process.env.SITE, path)).catch(() => null);
  response.writeHead(body ? 200 : 404, { "content-type": types[extname(path)] ?? "text/plain" });
  response.end(body ?? "missing");
}).listen(0, "127.0.0.1");
await once(server, "listening");
const site = `http://127.0.0.1:${server.address().port}`;

const profile = mkdtempSync(join(tmpdir(), "pudding-"));
const chromium = spawn(
  process.env.CHROME_PATH ?? process.env.CHROME ?? "chromium",
  ["--headless", "--no-sandbox", "--remote-debugging-pipe", `--user-data-dir=${profile}`],
  { stdio: ["ignore", "ignore", "ignore", "pipe", "pipe"], timeout: 240_000 },
);

// Chromium's messages are JSON, and each ends in a zero byte.
const waiting = new Map();
let unread = "";
chromium.stdio[4].setEncoding("utf8").on("data", (text) => {
  const messages = (unread + text).split("\0");
  unread = messages.pop();
  for (const message of messages.map((one) => JSON.parse(one))) {
    waiting.get(message.id ?? message.method)?.(message.result);
  }
});
const exited = once(chromium, "exit");
const next = (key) =>
  Promise.race([
    new Promise((resolve) => waiting.set(key, resolve)),
    exited.then(() => assert.fail("Chromium has gone")),
  ]);

let sent = 0;
let sessionId;
function send(method, params = {}) {
  chromium.stdio[3].write(JSON.stringify({ id: ++sent, sessionId, method, params }) + "\0");
  return next(sent);
}

async function run(expression) {
  const reply = await send("Runtime.evaluate", { expression, awaitPromise: true });
  assert.equal(reply.exceptionDetails, undefined);
  return reply.result.value;
}

async function visit(address) {
  await Promise.all([next("Page.loadEventFired"), send("Page.navigate", { url: site + address })]);
}

// The page's clock, once it has drawn `selector` and painted a frame of it.
const shown = (selector) =>
  run(`(async () => {
    do await new Promise(requestAnimationFrame); while (!document.querySelector(\`${selector}\`));
    await new Promise(requestAnimationFrame);
    return performance.now();
  })()`);

async function time_press(control, selector) {
  const pressed = await run(
    `{ const now = performance.now(); document.querySelector("${control}").click(); now }`,
  );
  return (await shown(selector)) - pressed;
}

try {
  const { targetId } = await send("Target.createTarget", { url: "about:blank" });
  ({ sessionId } = await send("Target.attachToTarget", { targetId, flatten: true }));
  await send("Page.enable");
  const phone = { width: 390, height: 800, deviceScaleFactor: 1, mobile: true };
  await send("Emulation.setDeviceMetricsOverride", phone);

  // The keys are as the site's storage has them, for someone who isn't signed in.
  await visit("/missing");
  for (const line of readFileSync("site/src/rules/picnic_seals.txt", "utf8").trim().split("\n")) {
    const [number, , ...lunches] = line.split(" ");
    const diary = [...lunches, lunches[5]].map((lunch) => [...lunch.slice(0, 6)].map(Number));
    const key = `stet-account/:unsent/pudding-picnic/${number}`;
    await run(`localStorage.setItem("${key}", '${JSON.stringify({ diary })}')`);
  }

  const times = { page: [], basket: [], picnic: [] };
  for (let tries = 0; tries < 5; tries++) {
    await visit("/?picnic=1");
    times.page.push(await shown("[aria-label='Picnic 1']"));
    assert.match(await run(`document.querySelector("button.picnics").innerText`), /200 emptied/);
    times.basket.push(await time_press("button.picnics", "[aria-label='Picnic 200, emptied']"));
    times.picnic.push(await time_press("#picnic-200", "[aria-label='Picnic 200']"));
  }

  for (const [what, all] of Object.entries(times)) {
    console.log(`The ${what} opened in ${all.map(Math.round).join(", ")} ms.`);
    assert.ok(Math.min(...all) < limit_ms, `The ${what} took over a second.`);
  }
} finally {
  chromium.kill();
  await exited;
  server.close();
  rmSync(profile, { recursive: true, force: true, maxRetries: 5 });
}
