#!/usr/bin/env node
// Bursts on Show on tape. They're apart from bursts.mjs, which takes nearly a minute as it is.
import assert from "node:assert/strict";
import { test } from "node:test";
import { openPage } from "./chromium.mjs";
import { burst } from "./hands.mjs";

for (const hand of ["clicks", "taps"]) {
  for (const size of [3, 4]) {
    test(`${size} ${hand} on Show on tape turn it on, and leave it on`, async (t) => {
      // In a shorter window, the first press would scroll the button away from the rest.
      const page = await openPage(t, { height: 1800, touch: hand === "taps" });
      await burst(page, hand, "Add trick", 1);
      await burst(page, hand, "Show on tape: dance → bath", size);
      assert.equal(await page.run(() => scrollY), 0);
      assert.equal(await page.run(() => document.querySelector(".lines button").ariaPressed), "true");
    });
  }
}
