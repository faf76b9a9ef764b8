#!/usr/bin/env node
// A typed z-index counts as the same text does in a real element's style.
import assert from "node:assert/strict";
import { withChromium } from "./chromium.mjs";

// This runs in the page. It gives the field's number once it's been left, and then Chromium's.
async function enter(find, text) {
  await find("#workbench .element.selected[data-part=menu]");
  const field = await find(".inspector .fields input");
  field.value = text;
  field.dispatchEvent(new Event("input", { bubbles: true }));
  await new Promise(requestAnimationFrame);
  field.dispatchEvent(new Event("blur"));
  await new Promise(requestAnimationFrame);

  const real = document.body.appendChild(document.createElement("div"));
  real.style.cssText = "position: absolute; z-index: 1";
  real.style.zIndex = text;

  // A rewrite replaces the field.
  const shown = await find(".inspector .fields input");

  // A computed style's text would round the number.
  return [shown.value, String(real.computedStyleMap().get("z-index").value)];
}

const sizes = [2n ** 31n - 1n, 2n ** 31n, 2n ** 31n + 1n, 2n ** 32n, 2n ** 64n, "9".repeat(100_000)];
const texts = sizes.flatMap((size) => [`${size}`, `-${size}`]);
texts.push("+99999999999", `${"0".repeat(400)}7`, "99999999999.5", "1e99", "9".repeat(400) + "px");

await withChromium(async (inTab) => {
  for (const text of texts) {
    const [shown, real] = await inTab("?page=0.body+1.menu.absolute.z1+1.banner&compare=menu.banner", enter, text);
    assert.equal(shown, real, `${text.slice(0, 30)} shows as ${shown.slice(0, 30)}, and not ${real}`);
  }
});
