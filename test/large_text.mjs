#!/usr/bin/env node
// On a phone whose browser has large text, a round can be read and answered without scrolling.
import assert from "node:assert/strict";
import { withBrowser } from "./lib/browser.mjs";

const windows = [[360, 640], [390, 664]];

// The size of the question in those windows, when the browser's text is the ordinary 16 pixels.
const ordinaryQuestion = 14.72;

// Runs in the page, and lists what's wrong with the round that's showing.
function faults(isTimed, leastQuestion) {
  const all = (selector) => [...document.querySelectorAll(selector)];
  const parts = all(".bench, hgroup, .carried, .countdown, .prompt, .readout, .scale, .score, input, button");
  const found = [];
  for (const part of parts) {
    const { left, right, top, bottom, width, height } = part.getBoundingClientRect();
    const name = part.ariaLabel ?? part.textContent;
    const [x, y] = [left + width / 2, top + height / 2];
    const edges = [[x, top + 1], [x, bottom - 1], [left + 1, y], [right - 1, y]];
    if (!edges.every((spot) => part.contains(document.elementFromPoint(...spot)))) {
      found.push(`"${name}" is covered or cut off`);
    }
    if (part.scrollWidth > part.clientWidth + 1) found.push(`"${name}" spills out`);
    if (part.matches("input, button") && Math.min(width, height) < 24) found.push(`"${name}" is tiny`);
    if (part.matches(".bench") && height < 150) found.push("the machine is tiny");
  }

  if (scrollY > 0 || all(".ticket")[0].scrollTop > 0) found.push("it has scrolled");
  if (all(".countdown").length !== Number(isTimed)) found.push("the clock is wrong");
  if (![1, 12].includes(all("input").length)) found.push("a control is missing");
  if (parseFloat(getComputedStyle(all(".prompt")[0]).fontSize) <= leastQuestion) {
    found.push("the question is no larger than usual");
  }
  return found;
}

const setWindow = (browser, width, height) =>
  browser.send("Emulation.setDeviceMetricsOverride", { width, height, deviceScaleFactor: 1, mobile: true });

async function checkWindows(browser, isTimed) {
  for (const [width, height] of windows) {
    await setWindow(browser, width, height);
    const found = await browser.run(faults, isTimed, browser.textSize > 16 ? ordinaryQuestion : 0);
    const round = await browser.textOf("hgroup");
    assert.equal(found.join(", "), "", `${round}, ${width} by ${height}, ${browser.textSize}px: ${found}`);
  }
}

// A round is checked with no guess, and with the guess that takes the most words.
async function checkRound(browser, { isTimed = false, isMeeting = false, answer = 100 } = {}) {
  await browser.until("a question", () => document.querySelector("#round") !== null);
  await checkWindows(browser, isTimed);
  await browser.choose(isMeeting ? 12 : -288);
  await checkWindows(browser, isTimed);
  await browser.guess(answer);
}

// Bench 62 always carries five seconds. These are bench 42's answers, which give the widest score.
const answers = [-67, 125, 44, 3, 120, -104, 2, -48, 3, 75];

async function checkShift(browser, isTimed) {
  await browser.visit(isTimed ? "/?bench=62" : "/?bench=42");
  await browser.press(isTimed ? "Start a shift" : "Practice without the clock");
  for (let round = 1; round <= 10; round++) {
    if (isTimed && round > 1) assert.equal(await browser.textOf(".carried"), "5 seconds carried over");
    const isMeeting = [4, 7, 9].includes(round);
    await checkRound(browser, { isTimed, isMeeting, answer: answers[round - 1] });
    await browser.press(round < 10 ? "Next round" : "See the day book");
  }
  await browser.press("Back to the start");
}

// A drill's rounds differ only in their machines, so its first will do.
async function checkDrills(browser) {
  for (const slip of ["Wrong direction", "Reversed ratio", "Missed axle", "Sizes ignored", "Stage skipped"]) {
    await browser.press("Your slips");
    await browser.press(`Drill: ${slip}`);
    await checkRound(browser);
    await browser.press("Back to the start");
  }
}

// The size of the question at 360 by 640, for some sizes of the browser's text.
const questionSizes = { 16: ordinaryQuestion, 17: 17, 20: 17, 24: 20.4 };

// Runs in the page, and gives those of the title, the tip and the line under the machine that show.
function extrasShown() {
  return ["h1", ".tip", ".ledge"].filter((selector) => {
    const part = document.querySelector(selector);
    const { left, top, width, height } = part.getBoundingClientRect();
    return part.contains(document.elementFromPoint(left + width / 2, top + height / 2));
  });
}

async function checkWhatGivesWay(browser) {
  await setWindow(browser, 360, 640);
  await browser.visit("/?bench=42");
  await browser.press("Start a shift");
  await browser.until("a question", () => document.querySelector("#round") !== null);
  assert.deepEqual(await browser.run(extrasShown), browser.textSize > 16 ? [] : ["h1", ".tip", ".ledge"]);
  if (browser.textSize in questionSizes) {
    const size = await browser.run(() => getComputedStyle(document.querySelector(".prompt")).fontSize);
    assert.equal(size, `${questionSizes[browser.textSize]}px`);
  }
  await browser.press("Back to the start");
}

async function checkEverything(browser) {
  await browser.send("Emulation.setTouchEmulationEnabled", { enabled: true });
  await checkWhatGivesWay(browser);
  await checkShift(browser, true);
  await checkShift(browser, false);
  await checkDrills(browser);
}

// Three browsers run at a time.
for (const sizes of [[16, 17, 18], [19, 20, 21], [22, 23, 24]]) {
  await Promise.all(sizes.map((textSize) => withBrowser(checkEverything, { textSize })));
}
