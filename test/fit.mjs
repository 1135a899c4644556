// Shared by the scripts that try small windows, which a page test can't give a larger font.
import assert from "node:assert/strict";

// Runs in the page. Gives the ledges' targets, and whatever keeps her from a ledge or a button.
function survey() {
  const boxOf = (part) => part.getBoundingClientRect();
  const all = (selector) => [...document.querySelectorAll(selector)];
  const isWithin = (box, frame) =>
    box.left > frame.left - 0.5 && box.right < frame.right + 0.5 &&
    box.top > frame.top - 0.5 && box.bottom < frame.bottom + 0.5;
  const overlap = (a, b) =>
    Math.min(a.right, b.right) - Math.max(a.left, b.left) > 0.5 &&
    Math.min(a.bottom, b.bottom) - Math.max(a.top, b.top) > 0.5;
  const isOnTop = (part) => {
    const { x, y, width, height } = boxOf(part);
    return part.contains(document.elementFromPoint(x + width / 2, y + height / 2));
  };

  const screen = new DOMRect(0, 0, innerWidth, innerHeight);
  const covers = all(".guide, header h1, header button, .pace-note");
  const faults = [];
  for (const ledge of all(".ledge")) {
    const box = boxOf(ledge.querySelector(".reach"));
    const cover = covers.find((it) => overlap(box, boxOf(it)));
    if (box.width < 24 || box.height < 18) faults.push(`${ledge.id} is ${box.width | 0} by ${box.height | 0}`);
    if (!isWithin(box, screen)) faults.push(`${ledge.id} is off the screen`);
    if (cover) faults.push(`${ledge.id} is under "${cover.textContent}"`);
    if (!ledge.closest("[inert]") && !isOnTop(ledge)) faults.push(`${ledge.id} can't be tapped`);
  }

  for (const part of all("button, .goal, .guide h2, .pace-note")) {
    const name = `"${part.ariaLabel ?? part.textContent}"`;
    const frame = part.closest(".guide") ? boxOf(part.closest(".guide")) : screen;
    if (!isWithin(boxOf(part), frame) || !isWithin(frame, screen)) faults.push(`${name} is cut off`);
    if (part.scrollWidth > part.clientWidth + 1) faults.push(`${name} is too wide`);
    if (!part.matches(":disabled, .pace-note") && !isOnTop(part)) faults.push(`${name} is covered`);
  }

  const guide = document.querySelector(".guide");
  if (guide.scrollHeight > guide.clientHeight + 1) faults.push("the guide has to be scrolled");
  return { faults, targets: all(".ledge .reach").map((it) => boxOf(it).toJSON()) };
}

export const nameOf = ({ width, height, fontSize = 16 }) => `${width} by ${height} with a font of ${fontSize}`;

// Gives the ledges' targets.
export async function expectFit(page, when) {
  const { faults, targets } = await page.run(survey);
  assert.ok(faults.length === 0, `${when}: ${faults.slice(0, 3).join(", ")}`);
  assert.equal(targets.length, 16);
  return targets;
}
