#!/usr/bin/env node
// Ledges show no trace of having been visited, however long the route is.
import { expectNoTrace } from "./traces.mjs";

await expectNoTrace([
  { length: 10, input: "mouse", direction: "up", kind: "tangled" },
  { length: 10, input: "mouse", direction: "down", kind: "tidy" },
  { length: 9, input: "finger", direction: "up", kind: "leaping", isPhone: true },
  { length: 8, input: "keyboard", direction: "down", kind: "tangled" },
]);

await expectNoTrace([
  { length: 7, input: "keyboard", direction: "up", kind: "tidy" },
  { length: 6, input: "finger", direction: "down", kind: "tidy", isPhone: true },
  { length: 5, input: "mouse", direction: "up", kind: "leaping" },
]);
