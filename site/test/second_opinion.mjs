#!/usr/bin/env node
// "Check with my browser" says so when the browser stacks the page differently.
import assert from "node:assert/strict";
import { withChromium } from "./chromium.mjs";

// This runs in the page. The menu is selected once the link has opened.
async function checkWith(find, rule) {
  await find("#workbench .element.selected[data-part=menu]");
  document.head.appendChild(document.createElement("style")).textContent = rule;
  (await find(".second-opinion button")).click();
  return (await find(".second-opinion p")).textContent;
}

await withChromium(async (inTab) => {
  const answer = (page, rule) => inTab(`?page=${page}&compare=menu.banner`, checkWith, rule);

  const pair = "0.body+1.menu.relative.z2+1.banner.relative.z1";
  assert.equal(
    await answer(pair, "[data-probe=banner] { z-index: 3 !important }"),
    "Your browser disagrees. It says: body, .menu, .banner.",
  );

  // The browser is made to give every order of three elements, and to leave each one out.
  const trio = "0.body+1.menu.relative.z1+1.banner.relative.z2+1.chat.relative.z3";
  const names = ["menu", "banner", "chat"];
  for (const first of names) {
    for (const second of names.filter((name) => name !== first)) {
      const third = names.find((name) => name !== first && name !== second);
      const stacking = [first, second, third]
        .map((name, level) => `[data-probe=${name}] { z-index: ${level} !important }`)
        .join("\n");
      assert.equal(
        await answer(trio, stacking),
        first === "menu" && second === "banner"
          ? "Your browser stacked real elements in exactly this order."
          : `Your browser disagrees. It says: body, .${first}, .${second}, .${third}.`,
      );
      assert.equal(
        await answer(trio, `${stacking} [data-probe=${third}] { display: none }`),
        `Your browser disagrees. It says: body, .${first}, .${second}.`,
      );
    }
  }
});
