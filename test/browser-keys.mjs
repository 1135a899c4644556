#!/usr/bin/env node
// An arrow with Alt, Ctrl or Meta belongs to the browser, wherever the focus is, and any other arrow
// steers the cursor. A page test can't tell whether a key was kept from the browser.
import assert from "node:assert/strict";
import { withPage } from "./browser.mjs";

const arrows = ["ArrowLeft", "ArrowUp", "ArrowRight", "ArrowDown"];
const shift = 8;

// Each of these leaves the focus somewhere else, and the cursor hidden or on show.
const starts = {
  "no ledge has the focus": (page) => page.run(() => document.querySelector(".guide").focus()),
  "she has clicked a ledge": (page) => page.click("#ledge-5 .reach"),
  "the cursor is on a ledge": async (page) => {
    await page.click("#ledge-4 .reach");
    await page.press("ArrowRight");
  },
};

function cursor() {
  return {
    focus: document.activeElement.getAttribute("aria-label"),
    isShown: document.querySelector(".shows-cursor .ledge:focus-visible") !== null,
  };
}

await withPage({ kind: "tidy", direction: "up" }, async (page) => {
  await page.run(() => addEventListener("keydown", (event) => (window.lastKey = event), { capture: true }));
  await page.press("Enter");
  await page.waitForHeading("Your turn");

  for (const [where, start] of Object.entries(starts)) {
    for (let modifiers = 0; modifiers < 16; modifiers++) {
      await start(page);
      for (const key of arrows) {
        const what = `${key} with modifiers ${modifiers}, when ${where},`;
        const before = await page.run(cursor);
        await page.press(key, modifiers);
        const after = await page.run(cursor);
        const isKept = await page.run(() => window.lastKey.defaultPrevented);

        if (modifiers === 0 || modifiers === shift) {
          assert.ok(isKept && after.isShown, `${what} should steer`);
        } else {
          assert.ok(!isKept, `${what} should be left to the browser`);
          assert.deepEqual(after, before, `${what} should leave the cursor alone`);
        }
      }
    }
  }
});
