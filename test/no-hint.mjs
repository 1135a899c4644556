#!/usr/bin/env node
// She climbs from memory. So once the ibex has come to rest, the whole page has to be the same,
// figures and all, whichever route it took.
import assert from "node:assert/strict";
import { routes, withPage } from "./browser.mjs";

async function lookAtHerTurn(page) {
  await page.press("Enter");
  await page.waitForHeading("Your turn");
  await page.waitUntil(() => document.getAnimations().length === 0);

  const { data } = await page.send("Page.captureScreenshot", { optimizeForSpeed: true });
  const markup = await page.run(() => document.querySelector(".world").outerHTML);
  return { pixels: data, markup };
}

const kindsGoing = { up: Object.keys(routes), down: ["tidy", "tangled"] };
for (const [direction, kinds] of Object.entries(kindsGoing)) {
  const looks = await Promise.all(kinds.map((kind) => withPage({ kind, direction }, lookAtHerTurn)));
  for (const look of looks) {
    assert.ok(look.pixels === looks[0].pixels, `the page's look gives the route away going ${direction}`);
    assert.ok(look.markup === looks[0].markup, `the page's markup gives the route away going ${direction}`);
  }
}
