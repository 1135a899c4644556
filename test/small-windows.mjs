#!/usr/bin/env node
// In a small window, or with large text, she can play a route by finger and use every button.
import assert from "node:assert/strict";
import { setTimeout as sleep } from "node:timers/promises";
import { routes, withPage } from "./browser.mjs";
import { expectFit, nameOf } from "./fit.mjs";

const windows = [
  { width: 195, height: 332 },
  { width: 320, height: 454, fontSize: 24 },
  { width: 360, height: 350 },
  { width: 320, height: 256 },
  { width: 412, height: 390 },
  { width: 568, height: 320, fontSize: 24 },
  // These two have always fitted, with targets this wide.
  { width: 320, height: 454, targetWidth: 38.4 },
  { width: 568, height: 232, targetWidth: 36.2 },
];

// She may scroll the help to its button. The page would drop too quick a second press in the same place.
async function press(page, selector) {
  await sleep(600);
  await page.run((it) => document.querySelector(`dialog ${it}`)?.scrollIntoView(), selector);
  await page.touch(selector);
}

async function useHeader(page) {
  await press(page, "[aria-label='Turn sound off']");
  await page.waitUntil(() => document.querySelector("[aria-label='Turn sound on']") !== null);
  await press(page, "[aria-label='Pace: Steady']");
  await page.waitUntil(() => document.querySelector("[aria-label='Pace: Brisk']") !== null);
  for (const opener of ["How it works", "End outing"]) {
    await press(page, `header [aria-label='${opener}']`);
    await page.waitUntil(() => document.querySelector("dialog[open]") !== null);
    await press(page, opener === "End outing" ? "dialog[open] button" : ".help .primary");
    await page.waitUntil(() => document.querySelector("dialog[open]") === null);
  }

  await press(page, "[aria-label='Logbook']");
  await page.waitUntil(() => document.querySelector(".paper") !== null);
  await press(page, ".paper footer .primary");
  await page.waitUntil(() => document.querySelector(".paper") === null);
}

async function play(page, size, direction) {
  await page.resize(size);
  await useHeader(page);
  await press(page, ".guide .primary");
  await page.waitForHeading("Watch the ibex");
  const targets = await expectFit(page, "as the ibex climbs");
  assert.ok(targets[0].width >= (size.targetWidth ?? 24) - 0.01, `a target is ${targets[0].width} wide`);

  await page.waitForHeading("Your turn");
  for (let ledge = 0; ledge < 16; ledge++) {
    await page.touch(`#ledge-${ledge} .reach`);
    await page.waitForHeading("Your turn 1 tapped");
    assert.deepEqual(await expectFit(page, "in her turn"), targets, "the ledges moved");
    await page.touch(".guide footer button + button");
    await page.waitForHeading("Your turn 0 tapped");
  }

  for (const ledge of direction === "up" ? routes.tidy : routes.tidy.toReversed()) {
    await page.touch(`#ledge-${ledge} .reach`);
  }

  await press(page, direction === "up" ? ".guide .primary" : ".goal .sign");
  await page.waitForHeading("A clean climb");
  await press(page, ".guide .primary");
  await page.waitForHeading("Watch the ibex");
}

for (const direction of ["up", "down"]) {
  await Promise.all(
    windows.map((size) =>
      withPage({ kind: "tidy", direction, isPhone: true }, (page) => play(page, size, direction)).catch((error) => {
        console.error(`going ${direction} at ${nameOf(size)}: ${error.message}`);
        process.exitCode = 1;
      }),
    ),
  );
}
