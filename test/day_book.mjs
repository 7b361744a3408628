#!/usr/bin/env node
// At every width from 320 pixels up, the day book fits without scrolling sideways. That's too many
// windows for a test tab.
import assert from "node:assert/strict";
import { withBrowser } from "./lib/browser.mjs";

// Runs in the page, and gives the columns that show, and anything that's cut off.
function measure() {
  const all = (selector) => [...document.querySelectorAll(selector)];
  const holders = all("html, main, .ticket, .day-book, .day-book :is(:has(table), th, td)");
  return {
    columns: all("thead th").filter((it) => it.checkVisibility()).length,
    cutOff: holders.filter((it) => it.scrollWidth > it.clientWidth).map((it) => it.className || it.tagName),
    isInWindow: all(".ticket").every((it) => it.getBoundingClientRect().left >= 0),
  };
}

// A phone's scroll bars take no room, and a desktop's do.
async function checkWidths(browser, { height, mobile }) {
  await browser.visit("/?bench=42");
  await browser.press("Practice without the clock");

  // These give the widest cells: "12 turns", "2.88 ↺", "100" and "Too many turns, stage 1?".
  for (const [i, guess] of [-288, -125, 150, 12, 108, -104, 3, -87, 3, 60].entries()) {
    await browser.guess(guess);
    await browser.press(i < 9 ? "Next round" : "See the day book");
  }

  // The layout stops growing before 1200 pixels, and only a phone goes without the verdicts.
  for (let width = 320; width <= 1200; width++) {
    await browser.send("Emulation.setDeviceMetricsOverride", { width, height, mobile, deviceScaleFactor: 1 });
    const found = { width, height, ...(await browser.run(measure)) };
    assert.deepEqual(found, { width, height, columns: width > 640 ? 5 : 4, cutOff: [], isInWindow: true });
  }
}

await Promise.all([
  { height: 1194, mobile: true },
  { height: 390, mobile: true },
  { height: 560, mobile: false },
].map((screen) => withBrowser((browser) => checkWidths(browser, screen))));
