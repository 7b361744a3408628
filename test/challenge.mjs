#!/usr/bin/env node
// "Challenge a friend" copies the page's own address, or shows it if the clipboard is refused.
import assert from "node:assert/strict";
import { withBrowser } from "./lib/browser.mjs";

// Finishes bench 42 in practice, presses the button, and returns the link that it should give.
async function challenge(browser, clipboard) {
  await browser.visit("/?bench=42");
  for (const name of ["clipboard-read", "clipboard-write"]) {
    await browser.send("Browser.setPermission", { permission: { name }, setting: clipboard });
  }
  await browser.press("Practice without the clock");
  for (const [i, guess] of [-67, -125, 150, 3, 108, -104, 3, -87, 3, 60].entries()) {
    await browser.guess(guess);
    await browser.press(i < 9 ? "Next round" : "See the day book");
  }
  await browser.press("Challenge a friend");
  await browser.until("the clipboard", () => !document.querySelector(".shared").textContent.startsWith("They get"));
  return `${await browser.run(() => location.origin)}/?bench=42`;
}

await withBrowser(async (browser) => {
  const link = await challenge(browser, "granted");
  assert.equal(
    await browser.run(() => navigator.clipboard.readText()),
    `Where the Chalk Marks Meet: I scored 622 of 1000 in practice. Try the same machines: ${link}`,
  );
});

await withBrowser(async (browser) => {
  const link = await challenge(browser, "denied");
  assert.equal(await browser.textOf(".shared"), `Send them this link: ${link}`);
});
