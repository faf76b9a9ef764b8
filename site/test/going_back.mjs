#!/usr/bin/env node
// A reload keeps the workbench, wherever the tab has been. Here Back brings a page back as it was
// left, which it never does in a page test.
import assert from "node:assert/strict";
import { withChromium } from "./chromium.mjs";
import { oneOf } from "./random.mjs";
import { barWith, click, load, openBox, setFragment } from "./steps.mjs";

const link = "?page=0.body+1.menu+1.banner&compare=menu.banner";

// This runs in the page. It first lets the page finish what it's doing.
async function onTheBench(find) {
  await find(".paint-order");
  for (let frame = 0; frame < 3; frame++) await new Promise(requestAnimationFrame);
  const read = (selector, property) => [...document.querySelectorAll(selector)].map((each) => each[property]).join(" ");
  return {
    order: read(".paint-order button", "textContent"),
    styles: read("#workbench .element", "textContent"),
    pair: read(".pair select", "value"),
  };
}

// A script fails if it's sent while the page is being swapped, so this tries again.
async function waitUntil(tab, script, ...values) {
  for (let tries = 0; tries < 1500; tries++) {
    if (await tab.run(script, ...values).catch(() => false)) return;
    await new Promise((resolve) => setTimeout(resolve, 20));
  }

  throw Error(`${script} never came true`);
}

async function travel(tab, distance) {
  const { currentIndex, entries } = await tab.send("Page.getNavigationHistory");
  const entry = entries[currentIndex + distance];
  if (!entry || entry.url === "about:blank") return;
  const left = await tab.run(() => navigation.currentEntry.key);
  await tab.send("Page.navigateToHistoryEntry", { entryId: entry.id });
  await waitUntil(tab, (_, key) => navigation.currentEntry.key !== key, left);
}

async function reload(tab) {
  const loadedAt = await tab.run(() => performance.timeOrigin);
  await tab.send("Page.reload");
  await waitUntil(tab, (_, time) => performance.timeOrigin !== time, loadedAt);
}

const steps = {
  "load": (tab) => openBox(tab).then(() => load(tab, barWith("opacity: .9; display: flex"))),
  "link": (tab) => tab.visit(link),
  "link after #": (tab) => setFragment(tab, "?page=0.body+1.card+1.chat&compare=card.chat"),
  "damaged link": (tab) => tab.visit("?page=0.body+2.menu"),
  "damaged link after #": (tab) => setFragment(tab, "?page=0.body+2.menu"),
  "skip": (tab) => click(tab, "a[href$='#workbench']"),
  "pick": (tab) => click(tab, ".paint-order li:nth-child(2) button"),
  "tick": (tab) => click(tab, ".effects input"),
  "undo": (tab) => click(tab, ".tools button"),
  "back": (tab) => travel(tab, -1),
  "forward": (tab) => travel(tab, 1),
  "reload": reload,
};

// A walk is likeliest to go wrong if it has a link in it, and ends with a move.
const randomWalk = () => [
  ...oneOf([["link"], ["link", "skip"], ["link after #"]]),
  ...Array.from({ length: 3 }, () => oneOf([...Object.keys(steps), "tick", "tick", "back"])),
  oneOf(["back", "back", "forward", "skip", "damaged link after #"]),
];

await withChromium(async (_, openTab) => {
  // Takes the steps in a new tab, and gives the paint order that they lead to.
  async function checkReloadAfter(names) {
    const tab = await openTab("");
    let before = await tab.run(onTheBench);
    for (const name of names) {
      await steps[name](tab);
      before = await tab.run(onTheBench);
    }

    await reload(tab);
    assert.deepEqual(await tab.run(onTheBench), before, `a reload changes the workbench after ${names.join(", ")}`);
    await tab.close();
    return before.order;
  }

  assert.equal(await checkReloadAfter(["load", "link", "pick", "back"]), "body .bar .drop .promo");
  for (let left = 30; left > 0; left--) await checkReloadAfter(randomWalk());
});
