#!/usr/bin/env node
// Ledges show no trace of having been visited, however she taps them.
import { expectNoTrace } from "./traces.mjs";

const plays = [
  { input: "mouse", direction: "up", kind: "tangled" },
  { input: "mouse", direction: "down", kind: "tidy" },
  { input: "keyboard", direction: "up", kind: "tidy" },
  { input: "keyboard", direction: "down", kind: "tangled" },
  { input: "finger", direction: "up", kind: "leaping", isPhone: true },
  { input: "finger", direction: "down", kind: "tangled", isPhone: true },
  // A laptop with a touch screen says that it can hover, and a finger leaves its hover behind.
  { input: "finger", direction: "up", kind: "tidy", isPhone: false },
  { input: "thumbs", direction: "up", kind: "tangled", isPhone: true },
  { input: "thumbs", direction: "down", kind: "tidy", isPhone: false },
  { input: "mouseAndKeys", direction: "up", kind: "leaping" },
  { input: "keysThenMouse", direction: "up", kind: "tidy" },
  { input: "mouseThenKeys", direction: "down", kind: "tidy" },
  { input: "mouseThenTab", direction: "up", kind: "tangled" },
];

await expectNoTrace(plays.slice(0, 7));
await expectNoTrace(plays.slice(7));
