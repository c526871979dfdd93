#!/usr/bin/env node
// Looks at the tape's marks with forced colors, which a page test can't turn on.
import assert from "node:assert/strict";
import { test } from "node:test";
import { openPage } from "./chromium.mjs";

function open(t, scheme) {
  const media = { "forced-colors": "active", "prefers-color-scheme": scheme, "prefers-reduced-motion": "reduce" };
  return openPage(t, { height: 1400, media });
}

// Photographs the part of an element that `area` chooses. Each pixel becomes "#" if it stands out
// from the page, by the 3 to 1 that WCAG asks of a graphic, or else ".".
async function ink(page, selector, area) {
  const box = await page.run((it) => document.querySelector(it).getBoundingClientRect().toJSON(), selector);
  const { data } = await page.send("Page.captureScreenshot", { clip: { ...area(box), scale: 1 } });
  return page.run(async (png) => {
    const picture = await createImageBitmap(new Blob([Uint8Array.from(atob(png), (it) => it.charCodeAt())]));
    const pen = new OffscreenCanvas(picture.width, picture.height).getContext("2d");
    pen.drawImage(picture, 0, 0);
    const { data } = pen.getImageData(0, 0, picture.width, picture.height);
    const paper = matchMedia("(prefers-color-scheme: dark)").matches ? 0.05 : 1.05;
    let pixels = "";
    for (let i = 0; i < data.length; i += 4) {
      const light = [0.2126, 0.7152, 0.0722].reduce((sum, weight, j) => sum + weight * (data[i + j] / 255) ** 2.2, 0.05);
      pixels += Math.max(light / paper, paper / light) >= 3 ? "#" : ".";
    }

    return pixels;
  }, data);
}

const row = (box, y) => ({ x: Math.ceil(box.x) + 4, y: Math.round(y), width: 16, height: 1 });
const shapeOf = (pixels) => /#\.+#/.test(pixels) ? "stripes" : pixels.includes("######") ? "bar" : "nothing";

// The positions on the tape that have this shape along the row that `at` chooses.
async function marked(page, shape, at) {
  const positions = [];
  for (let i = 0; i < 36; i++) {
    if (shapeOf(await ink(page, `.cell:has(#moment-${i})`, (box) => row(box, at(box)))) === shape) positions.push(i);
  }

  return positions;
}

for (const scheme of ["light", "dark"]) {
  test(`on ${scheme}, the tape and its key show what's next to go, and the match`, async (t) => {
    const page = await open(t, scheme);
    const steps = ["Add trick", "#moment-15", "Splice", "#moment-18", "Feed", "Skip", "Show on tape: dance → bath"];
    for (const target of steps) await page.click(target);
    await page.until(() => scrollY === 0 || void scrollTo({ top: 0, behavior: "instant" }));

    assert.deepEqual(await marked(page, "stripes", (box) => box.top - 5), [27, 28, 29, 30, 31, 32, 33, 34, 35]);
    assert.deepEqual(await marked(page, "bar", (box) => box.bottom + 7), [17, 18]);
    const key = async (name) => shapeOf(await ink(page, `.key.${name}`, (box) => row(box, box.y + 2)));
    assert.deepEqual([await key("risk"), await key("run")], ["stripes", "bar"]);
  });
}

// Each of these marks the cell that it's given, as the page would.
const marks = {
  "no mark": () => {},
  "next to go": (cell) => cell.classList.add("at-risk"),
  "the match": (cell) => cell.classList.add("matched-run"),
  "what came next": (cell) => cell.classList.add("sequel"),
  "a splice after it": (cell) => cell.classList.add("aimed-after"),
  "a splice before it": (cell) => cell.classList.add("aimed-before"),
  "a hint": (cell) => cell.querySelector("button").classList.add("hinted"),
  "the focus": (cell) => cell.querySelector("button").focus({ focusVisible: true }),
  "the selection": (cell) => { cell.querySelector("button").ariaPressed = "true" },
  "a join": (cell) => cell.append(document.querySelector(".cell .join")),
};

// An element or a pseudo-element that holds nothing is there only to be seen. This lists those that
// have neither a border nor a fill, since forced colors take most fills away.
function blanks() {
  const paper = getComputedStyle(document.querySelector("#workbench")).backgroundColor;
  return [...document.querySelectorAll(".strip *, .legend *")].flatMap((element) =>
    ["", "::before", "::after"].filter((part) => {
      const style = getComputedStyle(element, part);
      const isEmpty = part ? style.content === '""' : element.matches("span:empty");
      const isClear = style.backgroundColor === paper || /^rgba.*, 0\)$/.test(style.backgroundColor);
      return isEmpty && isClear && style.backgroundImage === "none" && style.borderTopStyle === "none";
    }).map((part) => element.className + part)
  );
}

for (const scheme of ["light", "dark"]) {
  test(`on ${scheme}, every mark is drawn, and no two look alike`, async (t) => {
    const seen = [], faults = [];
    for (const [name, mark] of Object.entries(marks)) {
      const page = await open(t, scheme);
      await page.run(`() => (${mark})(document.querySelector(".cell:has(#moment-9)"))`);
      const around = (box) => ({ x: box.x - 8, y: box.y - 16, width: box.width + 16, height: box.height + 32 });
      const pixels = await ink(page, ".cell:has(#moment-9)", around);
      for (const [other, its] of seen) {
        const differing = [...pixels].filter((pixel, i) => pixel !== its[i]).length;
        if (differing < 60) faults.push(`${name} looks like ${other}`);
      }

      seen.push([name, pixels]);
      if (name === "no mark") faults.push(...new Set(await page.run(blanks)));
    }

    assert.deepEqual(faults, []);
  });
}
