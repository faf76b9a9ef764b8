#!/usr/bin/env node
// "Check with my browser" says so when the browser stacks the page differently.
import assert from "node:assert/strict";
import { withChromium } from "./chromium.mjs";

// This runs in the page. The menu is selected once the link has opened.
async function checkWith(find, rule) {
  await find("#workbench .element.selected[data-part=menu]");
  document.head.appendChild(document.createElement("style")).textContent = rule;
  (await find(".second-opinion button")).click();
  return (await find(".second-opinion p")).textContent;
}

await withChromium(async (inTab) => {
  const answer = (page, rule) => inTab(`?page=${page}&compare=menu.banner`, checkWith, rule);

  const pair = "0.body+1.menu.relative.z2+1.banner.relative.z1";
  assert.equal(
    await answer(pair, "[data-probe=banner] { z-index: 3 !important }"),
    "Your browser disagrees. It says: body, .menu, .banner.",
  );
});
