#!/usr/bin/env node
// Listens to the page's notes, in a browser that allows no sound until the first tap.
import assert from "node:assert/strict";
import { test } from "node:test";
import { openPage, sleep } from "./chromium.mjs";

const meal = 330, cuddle = 294;

// Keeps each note's pitch in `notes`, and the peak of the speakers' input in `highest`.
function listen() {
  window.notes = [];
  const { start } = OscillatorNode.prototype, { connect } = AudioNode.prototype;
  window.OscillatorNode = class extends OscillatorNode {
    constructor(context, options) {
      super(context, options);
      this.pitch = Math.round(options.frequency);
    }

    start(when) {
      notes.push(this.pitch);
      start.call(this, when);
    }
  };

  AudioNode.prototype.connect = function (to) {
    if (to === this.context.destination) {
      window.meter ??= new AnalyserNode(this.context, { fftSize: 32768 });
      connect.call(this, meter);
    }

    return connect.call(this, to);
  };

  window.highest = 0;
  const samples = new Float32Array(32768);
  setInterval(() => {
    window.meter?.getFloatTimeDomainData(samples);
    for (const sample of samples) highest = Math.max(highest, Math.abs(sample));
  }, 100);
}

const openPhone = (t) => openPage(t, { width: 390, touch: true, prepare: listen });

// The highest that the sound gets during these steps and the next second, where 1 clips.
async function peak(page, steps) {
  await page.run(() => { highest = 0 });
  await steps();
  await sleep(1000);
  return page.run(() => highest);
}

// Turns the pencil counterclockwise with a finger.
async function wind(page, turns) {
  const axle = await page.middleOf(".pencil");
  const heading = await page.run(() => document.querySelector(".pencil g").transform.baseVal[0].angle);
  for (let step = 0; step <= turns * 12; step++) {
    const angle = (heading - step * 30) * Math.PI / 180;
    const point = { x: axle.x + 35 * Math.cos(angle), y: axle.y + 35 * Math.sin(angle) };
    await page.touch(step === 0 ? "touchStart" : "touchMove", point);
  }

  await page.touch("touchEnd");
}

test("after winding in silence, the meal's note sounds alone, and as loud as ever", async (t) => {
  const plain = await openPhone(t);
  const usual = await peak(plain, () => plain.tap("Feed"));
  assert.ok(0.1 < usual && usual < 0.17, `one note peaks at ${usual}`);

  const page = await openPhone(t);
  await wind(page, 2);
  await sleep(1000);
  const heard = await peak(page, () => page.tap("Feed"));
  assert.ok(Math.abs(heard - usual) < 0.02, `it peaked at ${heard}, and one note at ${usual}`);
  assert.equal(await page.run(() => notes[0]), meal);
});

test("nothing sounds while the page is muted, and the next note does once it isn't", async (t) => {
  const page = await openPage(t, { prepare: listen });
  for (const target of ["Mute", "Feed", "Skip", "Wind back", "Play the tape"]) await page.click(target);
  await sleep(1000);
  await page.click("Stop");
  assert.deepEqual(await page.run(() => notes), []);

  for (const target of ["Mute", "Wind back"]) await page.click(target);
  await page.until(() => notes.length > 0);
  await sleep(1000);
  assert.deepEqual(await page.run(() => notes), [cuddle]);
});

// Stops the sound as an incoming call would, and ignores the page's pleas until `hangUp()`.
async function interrupt() {
  const { context } = meter, resume = context.resume.bind(context);
  await context.suspend();
  const ended = new Promise((resolve) => window.hangUp = () => resume().then(resolve));
  context.resume = () => ended.then(resume);
}

const sources = {
  "a turn": async (page) => { for (const it of ["Sing", "Skip"]) await page.tap(it) },
  "the pencil": (page) => wind(page, 1.5),
  "Wind on": async (page) => { for (const _ of [1, 2, 3, 4, 5, 6, 7, 8]) await page.tap("Wind on") },
  "Play the tape": async (page) => {
    await page.tap("Play the tape");
    await sleep(1000);
    await page.tap("Stop");
  },
};

for (const [source, makeNotes] of Object.entries(sources)) {
  test(`the notes of ${source} sound when they're due, or never`, async (t) => {
    const page = await openPhone(t);
    await page.tap("h1");
    await wind(page, 2);
    await sleep(2000);
    await page.run(interrupt);
    await makeNotes(page);
    await sleep(1000);
    assert.equal(await peak(page, () => page.run(() => hangUp())), 0);
    assert.ok(await peak(page, () => makeNotes(page)) > 0.1, "they're heard once sound is allowed again");
  });
}
