#!/usr/bin/env node
// Quick clicks and taps, which a page test can't make more than two of.
import assert from "node:assert/strict";
import { test } from "node:test";
import { openPage, sleep } from "./chromium.mjs";

// Each makes the press that's number `i` in a burst, counting from 0.
const hands = {
  clicks: (page, point, time, i) => page.clickAt(point, time, i + 1),
  taps: (page, point, time) => page.tapAt(point, time),
};

async function burst(page, hand, target, size, gap = 0.12) {
  const point = await page.middleOf(target), start = Date.now() / 1000;
  for (let i = 0; i < size; i++) {
    await hands[hand](page, point, start + i * gap, i);
    await sleep(gap * 1000);
  }
}

const open = (t, hand) => openPage(t, { width: 390, touch: hand.endsWith("taps") });
const saved = (page) => page.run(() => JSON.parse(localStorage["cassette-pet"]));
const diary = async (page) => (await saved(page)).diary.map((entry) => entry.activity);

for (const hand of ["clicks", "taps"]) {
  for (const size of [3, 4]) {
    test(`${size} ${hand} on Feed are one turn, which Take back undoes`, async (t) => {
      const page = await open(t, hand);
      await burst(page, hand, "Feed", size);
      assert.deepEqual(await diary(page), ["meal", "cuddle", "nap"]);
      assert.equal((await saved(page)).tape.latest_number, 27);
      await burst(page, hand, "Take back", 1);
      assert.deepEqual(await diary(page), []);
    });
  }

  test(`two ${hand} that are a second apart are two turns`, async (t) => {
    const page = await open(t, hand);
    for (const _ of [1, 2]) await burst(page, hand, "Feed", 1, 1);
    assert.equal((await diary(page)).length, 6);
  });
}
