// Shared by the no-trace scripts. With the two figures hidden, and the pointer or the keyboard's
// cursor moved away, the cliff has to be the same, pixel for pixel, all through a climb.
import assert from "node:assert/strict";
import { routesOf, withPage } from "./browser.mjs";

// Makes transparent the things that are meant to change, and notes any other part of the cliff
// that starts to fade or move. That catches a trace that's over before the next picture is taken.
function prepare() {
  const sheet = new CSSStyleSheet();
  sheet.replaceSync(".ibex, .climber, .rope, .goal, .guide, header { opacity: 0 !important }");
  document.adoptedStyleSheets.push(sheet);

  window.animated = [];
  const note = ({ target, type }) => {
    if (!target.closest(".hopper, .goal")) window.animated.push(`${type} on .${target.classList}`);
  };

  document.querySelector(".scene").addEventListener("transitionrun", note);
  document.querySelector(".scene").addEventListener("animationstart", note);
}

// This is also all that a screen reader has to go by.
function markup() {
  const cliff = document.querySelector(".scene svg").cloneNode(true);
  for (const part of cliff.querySelectorAll(".hopper, .goal")) part.remove();
  return cliff.outerHTML.replaceAll(/<!--.*?-->/g, "");
}

async function look(page) {
  const { data } = await page.send("Page.captureScreenshot", { optimizeForSpeed: true });
  return { pixels: data, markup: await page.run(markup) };
}

async function expectLook(page, expected, when) {
  const found = await look(page);
  assert.ok(found.pixels === expected.pixels, `the cliff looks different ${when}`);
  assert.ok(found.markup === expected.markup, `the cliff's markup is different ${when}`);
  assert.deepEqual(await page.run(() => window.animated), [], `the cliff was animated ${when}`);
}

// The browser remembers where she last clicked or touched, and any of these may bring that to light.
const distractions = {
  "presses a key that does nothing": (page) => page.press("x"),
  "visits another tab": (page) => page.visitAnotherTab(),
};

async function expectLastingLook(page, expected, when) {
  await expectLook(page, expected, when);
  for (const [what, distract] of Object.entries(distractions)) {
    await distract(page);
    await expectLook(page, expected, `if she ${what} ${when}`);
  }
}

async function steer(page, from, to) {
  const up = Math.floor(to / 4) - Math.floor(from / 4);
  const right = (to % 4) - (from % 4);
  for (let i = 0; i < Math.abs(up); i++) await page.press(up > 0 ? "ArrowUp" : "ArrowDown");
  for (let i = 0; i < Math.abs(right); i++) await page.press(right > 0 ? "ArrowRight" : "ArrowLeft");
}

// Each way of playing begins her turn, and says how the cliff should look between her taps.
const inputs = {
  async mouse(page, untouched) {
    const before = await look(page);
    await page.hover("#ledge-5 .reach");
    assert.ok((await look(page)).pixels !== before.pixels, "a picture should show the hover");

    return {
      betweenTaps: untouched,
      tap: async (ledge) => {
        await page.click(`#ledge-${ledge} .reach`);
        await page.hover("h1");
      },
      stepBack: () => page.click(".guide footer button + button"),
      finish: () => page.click(".goal .sign"),
    };
  },

  // A key press makes the browser show its focus, wherever the last click left that.
  async mouseAndKeys(page, untouched) {
    return {
      ...(await inputs.mouse(page, untouched)),
      stepBack: () => page.press("Backspace"),
      finish: () => page.press("f"),
    };
  },

  // The keyboard's cursor was on show until she reached for the mouse.
  async keysThenMouse(page, untouched) {
    await page.press("ArrowUp");
    return inputs.mouse(page, untouched);
  },

  // And it comes back when she reaches for the keys.
  async mouseThenKeys(page, untouched, direction) {
    await page.click("#ledge-5 .reach");
    await page.click(".guide footer button + button");
    return inputs.keyboard(page, untouched, direction);
  },

  // Tab brings it back too.
  async mouseThenTab(page, untouched) {
    await page.click("#ledge-1 .reach");
    await page.hover("h1");
    await page.press("Backspace");
    await page.press("Tab");
    assert.ok((await look(page)).pixels !== untouched.pixels, "Tab should show the cursor");
    return inputs.mouse(page, untouched);
  },

  async finger(page, untouched) {
    return {
      betweenTaps: untouched,
      tap: (ledge) => page.touch(`#ledge-${ledge} .reach`),
      stepBack: () => page.touch(".guide footer button + button"),
      finish: () => page.touch(".goal .sign"),
    };
  },

  // Her other thumb is on a ledge during each tap, and the keyboard's cursor was on show before.
  async thumbs(page, untouched) {
    await page.press("ArrowUp");
    const tap = async (ledge) => {
      const resting = { id: 1, ...(await page.middleOf("#ledge-7 .reach")) };
      const tapping = { id: 2, ...(await page.middleOf(`#ledge-${ledge} .reach`)) };
      await page.send("Input.dispatchTouchEvent", { type: "touchStart", touchPoints: [resting] });
      await page.send("Input.dispatchTouchEvent", { type: "touchStart", touchPoints: [resting, tapping] });
      await page.send("Input.dispatchTouchEvent", { type: "touchEnd", touchPoints: [tapping] });
      await page.send("Input.dispatchTouchEvent", { type: "touchCancel", touchPoints: [] });
    };

    return { ...(await inputs.finger(page, untouched)), tap };
  },

  // The cursor goes back each time to the corner where it first appeared.
  async keyboard(page, untouched, direction) {
    const corner = direction === "up" ? 0 : 12;
    await page.press("ArrowUp");
    const betweenTaps = await look(page);
    assert.ok(betweenTaps.pixels !== untouched.pixels, "a picture should show the cursor");

    return {
      betweenTaps,
      tap: async (ledge) => {
        await steer(page, corner, ledge);
        await page.press("Enter");
        await steer(page, ledge, corner);
      },
      stepBack: () => page.press("Backspace"),
      finish: () => page.press("f"),
    };
  },
};

async function climb(page, { input, kind, direction, length = 4 }) {
  const pressOn = () => page.run(() => document.querySelector(".guide .primary").click());
  const waitForTaps = (count) => page.waitForHeading(`Your turn ${count} tapped`);

  await page.run(prepare);
  const untouched = await look(page);
  await pressOn();
  await page.waitForHeading("Your turn", () => expectLook(page, untouched, "as the ibex climbs"));
  await expectLook(page, untouched, "after the ibex has climbed");

  // Going up she climbs cleanly. Going down she comes back to a ledge, and falls.
  const route = routesOf[length][kind];
  const taps = direction === "up" ? route : route.toReversed().with(2, route.at(-1));
  const player = await inputs[input](page, untouched, direction);
  for (const [done, ledge] of [...taps, 9].entries()) {
    await player.tap(ledge);
    await waitForTaps(done + 1);
    await expectLook(page, player.betweenTaps, `after a tap on ledge ${ledge}`);
  }

  await expectLastingLook(page, player.betweenTaps, "after her last tap");
  await player.stepBack();
  await waitForTaps(taps.length);
  await expectLastingLook(page, player.betweenTaps, "after she has stepped back");

  await player.finish();
  await page.waitForHeading(direction === "up" ? "A clean climb" : "1 mistake");
  await expectLook(page, untouched, "during the review");

  await pressOn();
  await page.waitForHeading("Watch the ibex");
  await expectLook(page, untouched, "as the next route begins");
}

// A play mostly waits for the ibex, so these all go at once.
export async function expectNoTrace(plays) {
  await Promise.all(
    plays.map((play) =>
      withPage(play, (page) => climb(page, play)).catch((error) => {
        console.error(`${JSON.stringify(play)}: ${error.message}`);
        process.exitCode = 1;
      }),
    ),
  );
}
