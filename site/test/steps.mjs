// What the scripts do on the workbench. The page tests have theirs in src/bench/steps.tests.

// A page on which .drop covers .promo, unless the style of .bar seals it in.
export const barWith = (style) => `.bar { ${style}; .drop { position: absolute; z-index: 9999 } } .promo { position: relative; z-index: 1 }`;

export const openBox = (tab) => tab.run(async (find) => {
  const toggle = await find(".tools [aria-expanded]");
  if (toggle.ariaExpanded === "false") toggle.click();
});

// Puts a text in the open box, in place of what it holds, and loads it.
export const load = (tab, text) => tab.run(async (find, text) => {
  const box = await find(".own-page textarea");
  box.value = text;
  box.dispatchEvent(new Event("input", { bubbles: true }));
  box.form.requestSubmit();
}, text);

export const click = (tab, selector) => tab.run(async (find, selector) => (await find(selector)).click(), selector);

// This changes the address after its #, which doesn't load the page again.
export const setFragment = (tab, fragment) => tab.run((_, fragment) => { location.hash = fragment; }, fragment);
