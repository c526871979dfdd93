// Makes bursts of quick clicks or taps.
import { sleep } from "./chromium.mjs";

// Each makes the press that's number `i` in a burst, counting from 0.
export const hands = {
  clicks: (page, point, time, i) => page.clickAt(point, time, i + 1),
  "clicks that are counted in threes": (page, point, time, i) => page.clickAt(point, time, i % 3 + 1),
  taps: (page, point, time) => page.tapAt(point, time),
  "wandering taps": (page, { x, y }, time, i) => page.tapAt({ x: x + (i % 2 ? 14 : -14), y }, time),
};

export async function burst(page, hand, target, size, gap = 0.12) {
  // Scrolling may put this button where the last one was, and the browser would go on counting.
  await sleep(600);
  const point = await page.middleOf(target), start = Date.now() / 1000;
  for (let i = 0; i < size; i++) {
    await hands[hand](page, point, start + i * gap, i);
    await sleep(gap * 1000);
  }
}
