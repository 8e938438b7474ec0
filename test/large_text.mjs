#!/usr/bin/env node
// Checks that the built site fits a phone when the browser's default text is large. Page tests
// can't set that size.
import assert from "node:assert/strict";
import { on_phone, run, send, shown, store, visit } from "./support/chromium.mjs";

const press = (selector) => run(`document.querySelector("${selector}").click()`);

const boxes = (selector) =>
  run(`[...document.querySelectorAll("${selector}")].map((it) => it.getBoundingClientRect().toJSON())`);

async function open(address) {
  await visit(address);
  await shown(".buttons");
}

async function check(size, scene) {
  const where = `${scene}, with ${size} pixel text`;
  assert.equal(await run("getComputedStyle(document.documentElement).fontSize"), `${size}px`);
  assert.equal(await run("document.documentElement.scrollWidth"), 390, `Too wide: ${where}`);
  const [goal, ...buttons] = await boxes(".goal, .buttons button");
  assert.equal(buttons.length, 4);
  for (const box of [goal, ...buttons]) assert.ok(box.left >= 0 && box.right <= 390, where);

  const rows = new Set(buttons.map((box) => box.top)).size;
  assert.ok(rows <= (size === 16 ? 1 : 2), `The buttons are in ${rows} rows: ${where}`);
}

await on_phone(async () => {
  for (const size of [16, 20, 24]) {
    await send("Page.setFontSizes", { fontSizes: { standard: size } });
    await store("pudding-last-picnic", 0);
    await store("pudding", { diaries: { nursery: [[1, 0, 2, 3, 4, 5]] } });
    await open("/");
    await check(size, "Monday");
    for (let step = 0; step < 3; step++) await press(".buttons .primary");
    await shown(".calendar button");
    await check(size, "a lunch that's won");
    await open("/?picnic=106");
    await check(size, "picnic 106");
  }
});
