# Reviews

## 2027-01-09, of 3757aba

I found two bugs, and none in the paint order, the verdicts or the fixes.

I drove the built site in Chromium, which is the only browser that I tried.

- About 3,300 random loads, drags, keys, fixes, Undos and reloads. After each, the order matched real elements. The 9,700 fixes that were shown all worked on real elements too, and on pages with a reader's names their side effects were exact.
- About 70 odd or broken pieces of CSS against Chromium's own reading, and texts of 400 KB, which took under 0.3 s. No address in a value was fetched.
- 150 puzzles against real elements, short and long links, Back and Forward, double clicks, and dragging by touch at six window sizes.

### Bugs

**1. After Back, a reload replaces the page that's on the workbench.**

1. Load `.bar { opacity: .9; .drop { position: absolute; z-index: 9999 } } .promo { position: relative; z-index: 1 }`.
2. In the same tab, open the link `/?page=0.body+1.menu+1.banner&compare=menu.banner`, and click .menu in the paint order.
3. Press Back. The workbench shows the reader's own page: body, .bar, .drop, .promo.
4. Reload.

- Right: the same page. README.md says "Each tab keeps its workbench's page and pair through a reload".
- Seen: the link's page (body, .menu, .banner), with no warning and with Undo disabled. Forward and then Undo still got the reader's page back. With Chromium's back/forward cache turned off, step 3 already shows the link's page, and nothing gets the reader's back.
- A milder way in: open that link in a new tab, click "Skip to the workbench", tick opacity, and press Back. The order is still body, .banner, .menu. A reload makes it body, .menu, .banner, though here Undo restores it.

**2. "Check with my browser" confirms a wrong answer for a `will-change` that a browser drops.**

Load `.bar { will-change: transform,; .drop { position: absolute; z-index: 9 } } .promo { position: relative; z-index: 1 }`, which has a stray comma, and click "Check with my browser". `will-change: auto, transform` does the same.

- Right: "Your browser disagrees", as for `transform: banana`. Chromium drops that declaration, and puts .drop over .promo. README.md says that the check drops such a value too.
- Seen: "Your browser stacked real elements in exactly this order", with .promo on top. The explanation quotes `will-change: transform`, which isn't what was written, and no note says that anything was left out.

### For the owner to decide

Each of these follows a rule or a limit in README.md, but could hurt a reader. The likeliest come first. "That page" is the one in bug 2, with another declaration on .bar.

1. **A reader's page that happens to use only the shop's names gets the shop's spots, and isn't told.** Load `.header { position: sticky; z-index: 1 } .card { position: relative; z-index: 3 } .chat { position: fixed; z-index: 2 }`, and compare .header with .card. It says that "they don't overlap". "Set z-index: 4 on .header" is green, with "No other overlap changes.", though it also lifts .header over .chat. With `.help` for `.chat`, that side effect is listed. Should such a page get plain boxes, or a note?
2. **A fix that moves a real box can be green.** Load `.modal { position: fixed; z-index: 1 } .bar { position: absolute; left: 50%; transform: translateX(-50%); .drop { position: relative; z-index: 9 } }`, and compare .drop with .modal. The first fix is "Remove transform from .bar", as harmless, though that transform is what centers .bar. Likewise "Set position: relative on .bar" is green for `.bar { top: 200px; z-index: 7; opacity: .9 } .promo { position: relative; z-index: 1 }`. Should these warn?
3. **A reload or a link keeps the answer, and drops its warning.** On that page, `display: flex` gets "On a real page, display may change the answer." After a reload it's gone, and so is the declaration. Someone who's sent the link never sees it. A reload also drops a text that hasn't been loaded, without asking.
4. **An inline tag is taken for a block.** Load `a { transform: scale(1); .drop { position: absolute; z-index: 9 } } .promo { position: relative; z-index: 1 }`. The workbench blames the transform, and the check agrees. In Chromium a transform does nothing to an `a`, a `span` or a `label`, and .drop is on top. Should such a tag get a warning?
5. **Some skipped properties change the answer with no warning.** On that page, `-webkit-transform-style: preserve-3d`, `-webkit-box-reflect: below` and `will-change: offset-path` each seal .bar in Chromium. `all: unset` after an opacity unseals it. The note only lists them as skipped.
6. **A value that's taken on trust can give a wrong answer.** On that page, `filter: alpha(opacity=50)`, `perspective: 1000` and `rotate: 0` seal here and not in Chromium, and only the check says so. `mask-image: none, none` is valid and doesn't seal in Chromium either, but there the check agrees with the workbench.
7. **The fix that the essay teaches can be missing.** Load `.header { position: relative; z-index: 1; .menu { position: absolute; z-index: 9 } } .card { position: relative; z-index: 2 } .banner { position: relative; z-index: 2 }`, and compare .menu with .card. Setting and removing a `z-index` are one kind of fix, so "Remove z-index from .header" is offered, and a higher number for .header isn't. Should both be?

## 2027-01-09, of c8d2da5

A second review of the same code, which looks where the first didn't. I found one new bug, in the text box. The two above haven't been fixed.

I drove the built site in Chromium alone. Apart from what's listed below, these showed nothing wrong:

- The text box and the `z-index` field with real keys, pastes and Ctrl+Z, and about 75 more odd declarations against Chromium's own reading.
- All 52 settings of the chapters' switches, against real elements and against the shape that's on top in the flat picture.
- The warning for removing an effect, against whether a real absolute or fixed box moves. All 48 cases agreed.
- 900 random steps with closed branches and names that look alike, such as `main`, `.main` and `#main`. After each, the tree, the fields, the headline and the picture agreed with the page that was kept. Also 234 drags among rows whose names wrap.
- "Check with my browser" at six pixel densities and while pinched, blocked storage, a site without HTTPS, coming Back from another page, links of up to 2 MB, and windows from 320 wide.

### Bugs

**1. Ctrl+Z after a fix puts the shop's CSS into the reader's own, and "Bring back what I wrote" then loses their text.**

1. Click "Use my own page", select all that's in the box, and paste `.bar { opacity: .9; display: flex; .drop { position: absolute; z-index: 9999 } } .promo { position: relative; z-index: 1 }`. Click "Load".
2. Click the first fix, "Set position: relative and z-index: 2 on .bar".
3. Press Ctrl+Z, as if to take the fix back. There's no need to click in the box.
4. Click "Undo", and then "Bring back what I wrote".

- Right: step 3 takes something back, or does nothing, and step 4 restores the text of step 1. README.md says that the box "holds the workbench's page", and that the button "restores the last text that the reader wrote".
- Seen: at step 3 the fix stays, and the box holds the fixed page with the shop's whole CSS joined to its end, as in `}.header {`. Nothing says so, and "Load" accepts it as a page of 13 elements.
- Step 4 brings back that mixture in place of the reader's text, so their `display: flex` is gone, and the button goes too. Only the browser's own redo, Ctrl+Shift+Z, still finds their text, and right after step 3 it too is joined to the fixed page.

### For the owner to decide

"That page" is `.bar { …; .drop { position: absolute; z-index: 9 } } .promo { position: relative; z-index: 1 }`, with the declaration on .bar.

1. **A draft can be lost after "Bring back what I wrote".** Load a page, click a fix, and type a new draft in the box. Click "Bring back what I wrote", which swaps in the older text, and tick an effect. The button now gives only the older text, and the draft is gone, though it's the last that the reader wrote. Should a text that was only brought back displace it?
2. **`-webkit-mask` gets no warning, though `mask` and `-webkit-mask-image` do.** On that page, `-webkit-mask: linear-gradient(#000, #000)` puts .promo on top in Chromium. The workbench says ".drop covers .promo.", the check agrees, and the note only lists it as skipped. `view-transition-name: bar`, which README.md names, does the same. Should these join the list?
3. **`if()`, `env()` and `attr()` are taken on trust, though `var()` is refused.** On that page, `transform: if(media(width > 99999px): scale(1); else: none)` comes to `none` in Chromium, and .drop is on top. The workbench says ".promo covers .drop.", with no note, and the check agrees. Should they be refused too?
4. **The keys may not move the element that's selected.** The hint says "select one, and press Alt, Shift and an arrow key". On the shop, click .chat in the tree, and then .tooltip in the paint order. Its row is highlighted and its styles show, but Alt+Shift+↑ does nothing. Tab back to the tree, and the same keys move .chat, which has the focus ring. Should they follow the selection?
