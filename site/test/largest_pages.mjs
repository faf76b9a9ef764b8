#!/usr/bin/env node
// A change to a page of 24 elements shows without a wait, whatever the page's shape.
import assert from "node:assert/strict";
import { withChromium } from "./chromium.mjs";

// This leaves room for a slow or busy machine. The times are printed too.
const maxMilliseconds = 1000;

// This runs in the page. It ticks an effect a few times, and gives the middle time until it showed.
async function timeChanges(find, name) {
  await find(`#workbench .label.compared.part-${name}`);
  const times = [];
  for (let round = 0; round < 5; round++) {
    await new Promise((resolve) => setTimeout(resolve, 100));
    const box = await find(".effects input");
    const before = document.querySelector(".effects").textContent;
    const start = performance.now();
    box.click();
    while (document.querySelector(".effects").textContent === before) await new Promise(requestAnimationFrame);
    times.push(performance.now() - start);
  }

  return Math.round(times.sort((a, b) => a - b)[2]);
}

const name = (at) => `class-${String(at).padStart(40, "n")}`;
const effects = "transform.filter.backdrop_filter.will_change.isolation.mix_blend_mode.clip_path.mask_image.perspective.translate.rotate.scale";
const shapes = {
  "one chain": { depth: (at) => at + 1, pair: [22, 23] },
  "a chain and one": { depth: (at) => at % 23 + 1, pair: [22, 23] },
  "two chains": { depth: (at) => at % 12 + 1, pair: [11, 23] },
  "siblings": { depth: () => 1, pair: [0, 23] },
};
const styles = {
  "unstyled": () => "static",
  "unsealed": () => "absolute",
  "tied": () => "relative.z1",
  "all numbers and effects": (at) => `fixed.z${at * 10}.${effects}`,
};

const slow = [];
await withChromium(async (inTab) => {
  for (const [shape, { depth, pair }] of Object.entries(shapes)) {
    for (const [look, style] of Object.entries(styles)) {
      const nodes = Array.from({ length: 24 }, (_, at) => `${depth(at)}.${name(at)}.${style(at)}`);
      const link = `#?page=0.body+${nodes.join("+")}&compare=${pair.map(name).join(".")}`;
      const time = await inTab(link, timeChanges, name(pair[0]));
      console.log(`${shape}, ${look}: ${time} ms`);
      if (time > maxMilliseconds) slow.push(`${shape}, ${look}`);
    }
  }
});

assert.deepEqual(slow, []);
