#!/usr/bin/env node
// Quick clicks and taps, which a page test can't make more than two of.
import assert from "node:assert/strict";
import { test } from "node:test";
import { openPage, sleep } from "./chromium.mjs";
import { burst, hands } from "./hands.mjs";

const open = (t, hand) => openPage(t, { width: 390, touch: hand.endsWith("taps") });
const saved = (page) => page.run(() => JSON.parse(localStorage["cassette-pet"]));
const diary = async (page) => (await saved(page)).diary.map((entry) => entry.activity);

for (const hand of ["clicks", "taps"]) {
  for (const size of [3, 4]) {
    test(`${size} ${hand} on Feed are one turn, which Take back undoes`, async (t) => {
      const page = await open(t, hand);
      await burst(page, hand, "Feed", size);
      assert.deepEqual(await diary(page), ["meal", "cuddle", "nap"]);
      assert.equal((await saved(page)).tape.latest_number, 27);
      await burst(page, hand, "Take back", 1);
      assert.deepEqual(await diary(page), []);
    });
  }

  test(`two ${hand} that are a second apart are two turns`, async (t) => {
    const page = await open(t, hand);
    const point = await page.middleOf("Feed"), start = Date.now() / 1000;
    for (const delay of [0, 1]) {
      await sleep(delay * 1000);
      await hands[hand](page, point, start + delay, 0);
    }

    assert.equal((await diary(page)).length, 6);
  });
}

// How many times any tab has changed the pet.
const changes = (page) => page.run(() => Number(localStorage["cassette-pet-changes"] ?? 0));

for (const hand of Object.keys(hands)) {
  test(`any burst of ${hand} counts once, and the next burst counts too`, async (t) => {
    const page = await open(t, hand);
    const once = async (target, size, gap) => {
      const before = await changes(page);
      await burst(page, hand, target, size, gap);
      assert.equal(await changes(page), before + 1, `${size} on ${target}`);
    };

    await once("Sing", 2, 0.25);
    await once("Sing", 5, 0.08);
    await once("Leave be", 10, 0.12);

    await burst(page, hand, "#moment-0", 1);
    await once(".tools button:nth-child(2)", 4);
    await burst(page, hand, "Splice", 4);
    assert.equal(await page.run(() => document.querySelectorAll(".cut").length), 1);

    await once("Add trick", 4);
    assert.equal(await page.run(() => document.querySelector(".refusal").textContent), "");
  });
}

test("quick taps on different buttons all count", async (t) => {
  const page = await open(t, "taps");
  const start = Date.now() / 1000;
  for (const [i, target] of ["Feed", "Take back", "Feed", "Sing"].entries()) {
    await page.tapAt(await page.middleOf(target), start + i * 0.1);
  }

  assert.equal((await diary(page)).length, 6);
});
