#!/usr/bin/env node
// A loaded page stacks as Chromium stacks the very same text, and nothing in it is fetched.
import assert from "node:assert/strict";
import { requested, withChromium } from "./chromium.mjs";
import { below, oneOf } from "./random.mjs";
import { barWith, load, openBox, setFragment } from "./steps.mjs";

// None of these moves a box off the point that's tried.
const effects = {
  "opacity": ["1", "100%", "1.5", ".1e1", "0.99999999", "99.999999%", ".9999999", "99.99999%", "5E-1", "-1"],
  "transform": ["none", "n\\6f ne", "translate( 0 , 0 )/**/scale(1)"],
  "filter": ["NONE", "blur(0)"],
  "backdrop-filter": ["none", "sepia()"],
  "isolation": ["auto", "Isolate"],
  "mix-blend-mode": ["Normal", "screen"],
  "clip-path": ["none", "inset(-1px)"],
  "mask-image": ["none", "url('data:,;}/*')", "URL(data:,;}/*)"],
  "perspective": ["none", "0"],
  "translate": ["none", "0 0"],
  "rotate": ["none", "0turn"],
  "scale": ["none", "100%"],
};
const choices = {
  ...effects,
  "will-change": ["auto", "color", "color,OPACITY", ...Object.keys(effects)],
  "position": ["static", "relative", "Relative", "absolute", "\\61 bsolute", "fixed", "sticky"],
  "z-index": ["AUTO", "-1", "-0", "+1", "01", "2", "2147483647", "99999999999", "-99999999999"],
  "content": [`"} z-index: 9; /*"`, `'\\';{'`],
  "--x": ["{ opacity: 0; .a { } }", ""],
};

const gap = () => oneOf(["", " ", " ", "\n\t", "/* } z-index: 7; ' */"]);

function declaration() {
  const property = oneOf(["position", "z-index", oneOf(Object.keys(choices))]);
  const importance = oneOf(["", "", "", "!important", `!${gap()}IMPORTANT`]);
  return [oneOf([property, property.toUpperCase()]), ":", oneOf(choices[property]), importance, ";"]
    .map((piece) => gap() + piece).join("");
}

function randomPage() {
  let css = "", depth = 0;
  const fill = () => { for (let left = depth ? below(5) : 0; left > 0; left--) css += declaration(); };
  for (let left = 1 + below(24); left > 0; left--) {
    css += `${gap()}${oneOf([".n", ".N", "#n", "x-n", "X-N"])}${left}${gap()}{`;
    depth++;
    fill();
    while (depth > 0 && (left === 1 || below(2))) {
      css += "}";
      depth--;
      fill();
    }
  }

  return css;
}

// A browser drops most of these lists. Each odd piece comes by itself, before and after an effect,
// and in random lists.
function willChangeLists() {
  const pieces = [
    ",", "top", "Scale", "AUTO", "None", "all", "default", "Will-Change", "\\61ll", "auto-", "_", "é", "--", "--3",
    "-", "-a", "3", "3px", "-3px", "1.5", "\\33 px", "-\\33 ", "a\\,b", "a b", "#a", "@a", "'a'", "a(b, c)", "[a]", "url(a)",
  ];
  const piece = () => oneOf(["opacity", "left", oneOf(pieces)]);
  const randomList = () => piece() + Array.from({ length: 1 + below(3) }, () => gap() + oneOf([",", ",", ",", " "]) + gap() + piece()).join("");
  return pieces.flatMap((odd) => [odd, `${odd}, rotate`, `rotate,${odd}`])
    .concat(Array.from({ length: 60 }, randomList), "rotate,", ",rotate");
}

// This runs in the page, once the text has been loaded. It gives the workbench's order and then Chromium's.
async function stackBothWays(_, text) {
  function build(parent, rules) {
    for (const rule of [...rules].filter((rule) => rule.selectorText)) {
      const [, sign, name] = rule.selectorText.match(/^(?:& )?([.#]?)(.*)$/);
      const element = parent.appendChild(document.createElement(sign ? "div" : name));
      if (sign) element.setAttribute(sign === "." ? "class" : "id", name);
      element.dataset.selector = sign ? sign + name : element.localName;
      element.style.cssText = "display: block; width: 8px; height: 8px; margin-bottom: -8px";
      build(element, rule.cssRules);
    }
  }

  await new Promise(requestAnimationFrame);
  const shown = [...document.querySelectorAll(".paint-order button, .own-page [role=alert]")];

  const host = document.body.appendChild(document.createElement("div"));
  host.style.cssText = "position: fixed; top: 0; left: 0";
  const root = host.attachShadow({ mode: "open" });
  const sheet = new CSSStyleSheet();
  sheet.replaceSync(text);
  root.adoptedStyleSheets = [sheet];
  build(root, sheet.cssRules);
  const real = root.elementsFromPoint(4, 4).flatMap((hit) => hit.dataset.selector ?? []).reverse();
  host.remove();
  return [shown.map((each) => each.textContent), ["body", ...real]];
}

// So does this. It waits for the bar page, and has the browser check it.
async function check(find) {
  await find("#workbench .label.part-class-drop");
  (await find(".second-opinion button")).click();
  await find(".second-opinion .success");
  await new Promise((resolve) => setTimeout(resolve, 500));
  return [document.querySelector("#workbench .reasons").textContent, Object.values(sessionStorage)];
}

await withChromium(async (_, openTab) => {
  // Brings a page to the workbench of a new tab, with its box open, and checks it there.
  async function checkAfter(bring, text) {
    const tab = await openTab("");
    await openBox(tab);
    await bring(tab, text);
    return tab.run(check).finally(tab.close);
  }

  // A random page seldom hangs on one value, so each is tried by itself too.
  const texts = Object.entries(choices)
    .flatMap(([property, values]) => values.map((value) => barWith(`${property}: ${value}`)))
    .concat(Array.from({ length: 150 }, randomPage));

  // The second of each two shows whether the list overrides an earlier one.
  for (const list of willChangeLists()) {
    texts.push(barWith(`will-change: ${list}`), barWith(`will-change: filter; will-change: ${list}`));
  }

  const tab = await openTab(""), misread = [];
  await openBox(tab);
  for (const text of texts) {
    await load(tab, text);
    const [shown, real] = await tab.run(stackBothWays, text);
    if (`${shown}` !== `${real}`) misread.push(text);
  }

  await tab.close();
  assert.deepEqual(misread, []);

  for (const style of [
    `mask-image: url("a;b}&+ <b>.png")`,
    "filter: url(/secret.png#a)",
    `clip-path: url("/secret.png#<img src=secret.png>")`,
    `mask-image: url(data:image/png;base64,${"AB+/".repeat(25_000)})`,
  ]) {
    const [reasons, stored] = await checkAfter(load, barWith(style));
    const [linked] = await checkAfter(setFragment, stored.find((value) => value.startsWith("?page=")));
    assert.ok(reasons.includes(`by ${style},`) && linked === reasons, style.slice(0, 50));
  }

  assert.ok(requested.includes("/"));
  assert.deepEqual(requested.filter((address) => address.includes(".png")), []);
});
