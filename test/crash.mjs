#!/usr/bin/env node
// The best score and the sound setting outlast a browser that's killed, as the shift does.
import assert from "node:assert/strict";
import { sleep, withBrowser } from "./lib/browser.mjs";

const soundButton = (browser) =>
  browser.run(() => document.querySelector("[aria-label^='Turn the sound']").ariaLabel);

// Plays a timed shift, and returns its total.
async function playShift(browser, beforeLastRound = () => {}) {
  await browser.press("Start a shift");
  for (const [i, guess] of [-75, 100, 100, 3, 100, -100, 3, 100, 3, 100].entries()) {
    if (i === 9) await browser.run(beforeLastRound);
    await browser.guess(guess);
    await browser.press(i < 9 ? "Next round" : "See the day book");
  }
  return Number(await browser.textOf(".total strong"));
}

// Chromium writes a page's first saves to disk after five seconds, and then waits up to a minute.
// A shift that's begun after this pause ends within that minute, as a person's would.
async function passFirstWrite(browser) {
  await browser.run(() => localStorage.setItem("first-write", ""));
  await sleep(6000);
}

async function crash(browser) {
  await sleep(5000);
  await browser.kill();
  await browser.start();
  await browser.visit("/");
  await sleep(2000);
}

async function overOlderSettings(browser) {
  await browser.visit("/");
  await browser.run(() => localStorage.setItem("chalk-marks", `{"best_total":212,"is_muted":true}`));
  await browser.visit("/");
  assert.equal(await browser.textOf(".note"), "Your best is 212 of 1000.");
  assert.equal(await soundButton(browser), "Turn the sound on");
  await passFirstWrite(browser);

  // The bench is dealt at random, and on some these guesses don't beat the old best.
  let total;
  while ((total = await playShift(browser)) <= 212) await browser.press("Back to the start");
  await browser.press("Turn the sound on");
  await browser.press("Start another shift");
  await crash(browser);
  assert.equal(await browser.textOf(".note"), `Your best is ${total} of 1000.`);
  assert.equal(await soundButton(browser), "Turn the sound off");
}

async function firstShift(browser, address) {
  await browser.visit(address);
  await passFirstWrite(browser);
  const total = await playShift(browser);
  await browser.press("Turn the sound off");
  await crash(browser);

  const counts = address === "/";
  assert.equal(await browser.textOf(".note"), counts ? `Your best is ${total} of 1000.` : "");
  assert.equal(await soundButton(browser), "Turn the sound on");
  await browser.press("Go on with your shift");
  assert.equal(await browser.textOf(".total strong"), `${total}`);
  assert.equal(await browser.textOf(".best"), counts ? `Your best against the clock is ${total}.` : "");
}

// This leaves room for the shift to go on being saved, and not for a record beside it.
function fillStorage() {
  let filler = "";
  for (let size = 2 ** 23; size >= 1; size /= 2) {
    try {
      localStorage.setItem("filler", filler + "x".repeat(size));
      filler += "x".repeat(size);
    } catch {}
  }
  localStorage.setItem("filler", filler.slice(10));
}

async function inNearlyFullStorage(browser) {
  await browser.visit("/");
  const total = await playShift(browser, fillStorage);
  await browser.press("Start another shift");
  await crash(browser);
  assert.equal(await browser.textOf(".note"), `Your best is ${total} of 1000.`);
}

await Promise.all([
  withBrowser(inNearlyFullStorage),
  withBrowser(overOlderSettings),
  withBrowser((browser) => firstShift(browser, "/")),
  withBrowser((browser) => firstShift(browser, "/?bench=42")),
]);
