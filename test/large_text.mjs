#!/usr/bin/env node
// Checks that the built site fits a phone when the browser's default text is large. Page tests
// can't set that size.
import assert from "node:assert/strict";
import { on_phone, run, send, shown, visit } from "./support/chromium.mjs";

async function press(selector) {
  await shown(selector);
  await run(`document.querySelector("${selector}").click()`);
  await shown("main");
}

async function change_seats(...seats) {
  for (const seat of seats) await press(`.seat button[aria-label$='seat ${seat}']`);
}

const boxes = (selector) =>
  run(`[...document.querySelectorAll("${selector}")]
    .map((element) => element.getBoundingClientRect().toJSON())`);

async function open(address) {
  await visit(address);
  await shown(".buttons");
}

// This runs in the page. It lists whatever scrolls sideways, and any words that stick out of the
// window, or out of the button, row or dialog that they're in.
function misfits() {
  const found = [];
  for (const element of document.querySelectorAll("body *")) {
    if (element.closest("svg, .sr-only") || !element.checkVisibility()) continue;
    const is_clipped = getComputedStyle(element).overflowX !== "visible";
    if (is_clipped && element.scrollWidth > element.clientWidth) found.push(element.className);

    // The words on the cloth are pinned to it, and may hang over their own buttons.
    const holders = element.closest(".cloth") ? "main" : "button, .day, li, p, dialog, main";
    const holder = element.closest(holders);
    for (const text of element.childNodes) {
      if (text.nodeType !== Node.TEXT_NODE || !text.data.trim() || !holder) continue;
      const range = new Range();
      range.selectNode(text);
      const [words, room] = [range.getBoundingClientRect(), holder.getBoundingClientRect()];
      const fits =
        words.left >= Math.max(0, room.left) - 0.5 &&
        words.right <= Math.min(390, room.right) + 0.5 &&
        [...range.getClientRects()].every((line) => (line.top + line.bottom) / 2 <= room.bottom);
      if (!fits) found.push(text.data);
    }
  }

  return found;
}

async function check(size, scene) {
  const where = `${scene}, with ${size} pixel text`;
  assert.equal(await run("getComputedStyle(document.documentElement).fontSize"), `${size}px`);
  assert.deepEqual({ where, misfits: await run(`(${misfits})()`) }, { where, misfits: [] });
  assert.equal(await run("document.documentElement.scrollWidth"), 390, `Too wide: ${where}`);
  const [goal, ...buttons] = await boxes(".goal, .buttons button");
  assert.equal(buttons.length, 4);
  for (const box of [goal, ...buttons]) assert.ok(box.left >= 0 && box.right <= 390, where);

  const rows = new Set(buttons.map((box) => box.top)).size;
  assert.ok(rows <= (size === 16 ? 1 : 2), `The buttons are in ${rows} rows: ${where}`);
}

async function check_dialog(size, opener) {
  await press(opener);
  await shown("dialog");
  await check(size, `the dialog of ${opener}`);
  await press("dialog button");
}

await on_phone(async () => {
  for (let size = 16; size <= 24; size++) {
    await send("Page.setFontSizes", { fontSizes: { standard: size } });
    await open("/");
    await check(size, "Monday");
    await change_seats(1, 2);
    for (const stage of ["the turns", "the smile", "a lunch that's won", "Tuesday"]) {
      await press(".buttons .primary");
      await check(size, stage);
    }

    await press(".buttons button:nth-child(2)");
    await check(size, "a hint");
    await change_seats(4, 5);
    for (let step = 0; step < 3; step++) await press(".buttons .primary");
    await shown("[aria-label='Take back Tuesday']");
    await check(size, "On to Wednesday");
    for (const opener of [".calendar button", "button.picnics", "footer .link"]) {
      await check_dialog(size, opener);
    }

    // The browser refuses to save from here on, which brings up the warnings.
    const refuse = "Storage.prototype.setItem = () => { throw new Error() }; 0";
    await run(refuse);
    for (let table = 2; table <= 5; table++) {
      await press(`[role=tab]:nth-child(${table})`);
      await shown("[role=alert]");
      await check(size, `table ${table}`);
    }

    for (const picnic of [7, 10]) {
      await open(`/?picnic=${picnic}`);
      await press(".buttons button:nth-child(2)");
      await check(size, `a hint at the edge of picnic ${picnic}`);
    }

    await open("/?picnic=106");
    await check(size, "picnic 106");
    await run(refuse);
    await change_seats(1, 2);
    await shown("[role=alert]");
    await check(size, "a picnic that can't be saved");

    await visit("/missing");
    const origin = await run("location.origin");
    await send("Storage.clearDataForOrigin", { origin, storageTypes: "all" });
  }
});
