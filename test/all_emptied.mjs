#!/usr/bin/env node
// Times the built site in Chromium, on a phone's screen, with all 200 picnics emptied. Page tests
// can't, since their clock is simulated. Each time is the best of five, as the machine may be busy.
import assert from "node:assert/strict";
import { readFileSync } from "node:fs";
import { on_phone, run, shown, store, visit } from "./support/chromium.mjs";

const limit_ms = 1000;

async function time_press(control, selector) {
  const pressed = await run(
    `{ const now = performance.now(); document.querySelector("${control}").click(); now }`,
  );
  return (await shown(selector)) - pressed;
}

await on_phone(async () => {
  for (const line of readFileSync("site/src/rules/picnic_seals.txt", "utf8").trim().split("\n")) {
    const [number, , ...lunches] = line.split(" ");
    const diary = [...lunches, lunches[5]].map((lunch) => [...lunch.slice(0, 6)].map(Number));
    await store(`pudding-picnic/${number}`, { diary });
  }

  const times = { page: [], basket: [], picnic: [] };
  for (let tries = 0; tries < 5; tries++) {
    await visit("/?picnic=1");
    times.page.push(await shown("[aria-label='Picnic 1']"));
    assert.match(await run(`document.querySelector("button.picnics").innerText`), /200 emptied/);
    times.basket.push(await time_press("button.picnics", "[aria-label='Picnic 200, emptied']"));
    times.picnic.push(await time_press("#picnic-200", "[aria-label='Picnic 200']"));
  }

  for (const [what, all] of Object.entries(times)) {
    console.log(`The ${what} opened in ${all.map(Math.round).join(", ")} ms.`);
    assert.ok(Math.min(...all) < limit_ms, `The ${what} took over a second.`);
  }
});
