#!/usr/bin/env node
// Compared routes are shown alike. ibex.tests times the leaps, and this checks what the styles and
// the sounds make of them: every hop glides for as long, and every ledge sounds the same.
import assert from "node:assert/strict";
import { routes, withPage } from "./browser.mjs";

// The ibex strolls on the first screen too, so listening begins just as that's called off.
function startAndListen() {
  document.querySelector(".guide .primary").click();

  // The timing of each part of the ibex, for each hop.
  window.hops = [];
  const timingOf = (part) => {
    const { transition, animationDuration, animationDelay } = getComputedStyle(part);
    return [transition, animationDuration, animationDelay].join(" ");
  };

  new MutationObserver((changes) => {
    const ibex = changes.find(({ target }) => target.id === "ibex")?.target;
    if (ibex) window.hops.push([ibex, ...ibex.querySelectorAll("*")].map(timingOf));
  }).observe(document.querySelector(".scene"), { subtree: true, attributeFilter: ["style"] });

  // Each pitch and volume that the page sets.
  window.notes = [];
  for (const name of ["setValueAtTime", "exponentialRampToValueAtTime"]) {
    const original = AudioParam.prototype[name];
    AudioParam.prototype[name] = function (value, time) {
      window.notes.push(value);
      return original.call(this, value, time);
    };
  }
}

async function observe(page, route) {
  const takeNotes = () => page.run(() => window.notes.splice(0));

  await page.run(startAndListen);
  await page.waitForHeading("Your turn");
  const hops = await page.run(() => window.hops);

  const notes = await takeNotes();
  const perHop = notes.length / hops.length;
  const hoofbeats = hops.map((_, at) => notes.slice(at * perHop, (at + 1) * perHop));

  // She takes the route, and then a ledge that she has used, and one that's not on it.
  const footsteps = [];
  for (const [done, ledge] of [...route, route[0], 9].entries()) {
    await page.click(`#ledge-${ledge} .reach`);
    await page.waitForHeading(`Your turn ${done + 1} tapped`);
    footsteps.push(await takeNotes());
  }

  return { hops, hoofbeats, footsteps };
}

const seen = await Promise.all(
  Object.entries(routes).map(([kind, route]) => withPage({ kind, direction: "up" }, (page) => observe(page, route))),
);

// There are three routes, each with five hops and six taps.
for (const [what, count] of [["hops", 15], ["hoofbeats", 15], ["footsteps", 18]]) {
  const all = seen.flatMap((it) => it[what]);
  assert.equal(all.length, count, `there should be ${count} ${what}`);
  assert.ok(all[0].length > 0, `nothing was recorded of the ${what}`);
  for (const each of all) assert.deepEqual(each, all[0], `the ${what} should all be alike`);
}
