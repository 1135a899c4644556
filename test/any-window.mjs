#!/usr/bin/env node
// In any window that README.md allows, the ledges are in view, uncovered, large enough and in the
// same places all through a route, and every button can be reached.
import assert from "node:assert/strict";
import { withPage } from "./browser.mjs";
import { expectFit, nameOf } from "./fit.mjs";

// A window is upright if it's at least as tall as it's wide.
function isAllowed({ width, height, fontSize }) {
  if (fontSize > 16) return Math.min(width, height) >= 320 && Math.max(width, height) >= 454;
  return (width >= 320 && height >= 256) || (height >= width && width >= 195 && height >= 332);
}

// The limits, the sizes at which the styles change, and some that are drawn from a fixed seed.
const edges = [195, 256, 319, 320, 332, 333, 416, 417, 454, 455, 480, 520, 521, 625, 641, 769, 781, 961, 1280];
let seed = 1;
const drawn = () => 195 + ((seed = (seed * 48271) % 2147483647) % 800);
const windows = [16, 24]
  .flatMap((fontSize) => [
    ...edges.flatMap((width) => edges.map((height) => ({ width, height, fontSize }))),
    ...Array.from({ length: 60 }, () => ({ width: drawn(), height: drawn(), fontSize })),
  ])
  .filter(isAllowed);

async function sweep(page, heading) {
  const found = [];
  for (const size of windows) {
    await page.resize(size);
    await page.waitForHeading(heading);
    found.push(await expectFit(page, `"${heading}" at ${nameOf(size)}`).catch(report));
  }

  return found;
}

let faults = 0;
function report(error) {
  if (++faults <= 20) console.error(error.message);
  process.exitCode = 1;
}

// The way down at ten ledges has the longest words, and a change of pace adds a note.
async function start(page) {
  await page.run(() => document.querySelector(".guide .primary").click());
  await page.waitUntil(() => document.querySelector("#commentary").textContent !== "");
  await page.run(() => document.querySelector(".pace-button").click());
  await page.waitUntil(() => document.querySelector(".pace-note") !== null);
}

const moments = {
  // The ibex stays where it is once the page's timers have stopped.
  "Watch the ibex": (page) => page.run(() => void (window.setTimeout = () => 0)),
  "Your turn 1 tapped": (page) => tap(page, 1),
  "Your turn 16 tapped": (page) => tap(page, 16),
};

async function tap(page, count) {
  await page.waitForHeading("Your turn");
  for (let ledge = 0; ledge < count; ledge++) await page.touch(`#ledge-${ledge} .reach`);
}

const [watching, ...turns] = await Promise.all(
  Object.entries(moments).map(([heading, reach]) =>
    withPage({ kind: "tidy", direction: "down", length: 10, isPhone: true }, async (page) => {
      await start(page);
      await reach(page);
      return sweep(page, heading);
    }),
  ),
);

assert.equal(faults, 0, `${faults} of ${3 * windows.length} screens don't fit`);
for (const [at, size] of windows.entries()) {
  for (const turn of turns) assert.deepEqual(turn[at], watching[at], `the ledges moved at ${nameOf(size)}`);
}
