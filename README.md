# Why the Menu Hides

This page is for a front-end developer whose menu stays behind a banner, however high its `z-index` goes. It's an essay that you can play with, and it tilts a mock page into layers to show how CSS stacking contexts cause that.

Six chapters ask you to predict what covers what, and random puzzles follow for practice. Between them is the workbench, where you can restyle or move any element of a mock shop, or load your own CSS. Choose two elements there, and it shows which ancestors settled their order, and which fixes would reverse it.

## Running it

The page runs in the browser, with no server. It's written in Stet, whose pages are experimental. These commands need Node 22.15 or later, and the tests need Chromium.

    stet run --watch    # serves it at http://127.0.0.1:8080
    stet test           # runs the tests, and with --scripts those in site/test too
    stet prove          # proves the claims
    stet release        # writes the site to site/dist

## An example

Click "Skip to the workbench" and then "Use my own page". Replace the text in the box with this, where each rule is an element and a rule inside it is its child, and click "Load".

```css
.bar {
  opacity: .9;
  .drop { position: absolute; z-index: 9999 }
}
.promo { position: relative; z-index: 1 }
```

The workbench compares the last two elements, and gives its verdict:

> .promo covers .drop.
>
> .drop is sealed inside .bar by opacity: .9, so its 9999 counts for nothing out here.
>
> On the page, .promo at 1 beats .bar at auto (0).

The first fix that it suggests comes with a side effect and a warning:

> Set position: relative and z-index: 2 on .bar
>
> Also puts .bar over .promo. On a real page, this may move .drop.

Click it, and the verdict becomes ".drop covers .promo." The box now holds the fixed CSS for you to copy, and "Undo" takes the fix back.

## What's proved

These are proved of the model, for every page. The words in italics are defined under [How it works](#how-it-works).

- **The paint order** lists every element once, and the picture is given its layers in that order. Nothing from outside a *sealed* group lands between its members, and against an outsider a member does exactly as well as its group. Of two elements that compete directly, the higher *level* wins, and a tie goes to the later one in the HTML.
- **Any two elements get a verdict** that agrees with the paint order. It names the two elements or ancestors that settled it, with a reason that's true of them, and the two lines of ancestors run together as far as those. A load picks its pair as described below, and that pair gets a verdict.
- **A change does just what it names.** A move takes the element's children along, and lands before the sibling that's named, or else last. A change is refused only if it would change the body, put an element inside itself, or name a missing element or a sibling in another parent.
- **Every suggested fix works,** because each is tried in the model first. If any single change would reverse a comparison, exactly one of its *kind* is suggested for that element.
- **The *raise*, and each fix's *side effects* and *warning*,** are worked out exactly by their rules, though showing them is only tested. A fix with no warning leaves every element its parent and its *anchor*, and changes no position but between `static` and `relative`.
- **A whole number of any length** is read as itself, or as the *cap* that it's past.
- **Working out** an order, a verdict, a change or the fixes always ends without a panic, if the stack and memory don't run out.

The proofs take as given what seals an element, what level a style has, which effects a `will-change` names, which names are the shop's and where its boxes lie. They also take as given that the warning's rule is right, and that the usual values shift nothing. No test measures what really moves in a browser.

Two things are checked as the page runs. Each page that's read or made has to be one tree with no element twice, and a link's page has to load back from its own CSS.

## What's only tested

- **The model is CSS.** Generated pages are compared with a separate version of the CSS specification's steps. Ninety of them, and each seal by itself, are compared with real elements in Chromium.
- **CSS is read as a browser reads it.** Chromium and the workbench are given the same 150 generated texts, about 70 single values, about 150 odd `will-change` lists, and numbers of up to 100,000 digits. What's refused and skipped is tested by examples.
- **The box's text and the link load back** as the same page, on generated pages with awkward names and values. A script checks that no address in a value is requested.
- **Ctrl+Z and reloads** are tried in Chromium, among random edits, loads, fixes, links and trips through the history.
- **The fixes are ranked** as described below, and list a side effect only once. A raise fails to work only when the element on top is inside the loser. These are compared with a slow model.
- **The picture** draws the layers in order, and in the model's boxes. Its shapes are read back, but no test looks at its pixels.
- **The largest pages stay readable and quick.** Every label of the deepest page is measured and clicked. A script times a change on sixteen pages of 24 elements, and allows a second. The slowest takes about a tenth of that.
- **The explanations and the essay's closing method** are true of every pair on generated pages.
- **Everything else** that's drawn, put into words or done by a control is tested by examples. That includes a fix's wording and color, turning a drop or a typed number into a change, and whether "Check with my browser" says when it disagrees.

## Rules that must always hold

1. The paint order lists every element exactly once, nothing from outside a sealed group lands between its members, and ties follow document order.
2. Every suggested fix has been tried in the model, and puts the chosen element on top.
3. A raise changes one element's position and `z-index` and nothing else, and it never replaces or reorders another fix.
4. A loaded page stacks as a browser stacks that CSS without what was skipped, and every rule about the paint order and the fixes holds for it.
5. The box's text, and the link, load back as the very page that's on the workbench.
6. "Bring back what I wrote" gives only a text that the reader wrote, and the box never joins two texts by itself.
7. Nothing that's pasted or linked is ever run or fetched.

## How it works

### The model

The model follows CSS's paint order for plain blocks. The body stands for the root, which in real CSS is `html`, and it can't be changed.

An element is *sealed* if it's `fixed` or `sticky`, if it's positioned and has a `z-index`, or if it has one of thirteen effects. `opacity` seals below 1 or 100%, and is read in 32 bits, so 0.99999999 is 1. `isolation` seals as `isolate`, and `mix-blend-mode` unless it's `normal`. `transform`, `filter`, `backdrop-filter`, `clip-path`, `mask-image`, `perspective`, `translate`, `rotate` and `scale` seal unless they're `none`. `will-change` seals if it names any of those. Ticking an effect always gives it its usual value, such as `scale: 1`.

An element's *level* is its `z-index`, which is ignored while it's static. It's 0 if the element is positioned or sealed and has no number that counts. An ordinary box is below 0, and above the negative numbers.

A `z-index` has a *cap* at 2147483647 and at -2147483648, as in a browser. A whole number of any length past either counts as that cap, whether it's typed or loaded, and a note says so. The field shows the capped number once it's left, and refuses anything but a whole number, `auto` or a blank. A link with a number past the cap is damaged.

Each box keeps its spot however it's styled or moved. If all of a page's names are the shop's, its boxes have the shop's pictures and spots, whoever wrote it. Otherwise they're plain, and all overlap each other. A notice under the workbench's picture says which, unless the page has just the shop's ten names.

### Fixes

A fix is a single change or a raise, and is one step of Undo. The *kinds* of single change are changing an element's position, setting or removing its `z-index`, adding an effect, removing a particular effect, and moving it. The gentlest of each kind is suggested, and the gentlest of those come first. A fix is gentler if fewer of its side effects lift some other element, and any move but sending the hidden element to the body is a last resort.

A *raise* gives a static element `position: relative` and a `z-index`, and comes before every other fix. It's for the loser of the two elements that settled the comparison, which may be the hidden element itself, but not the body. Its number is one more than the winner's, where a winner that's static or `auto` counts as 0. It's left out if `position: relative` alone would do, if the winner has the largest number there is, or if it doesn't work.

A fix's *side effects* are the other pairs that trade places and whose boxes overlap. A list of more than six is folded.

A fix's *warning* names what it may move on a real page, in document order. A fix is colored as harmless only if it has no side effects and no warning.

- A move names just the element that's moved. So does a change of position, unless it's between `static` and `relative`.
- Any other fix names each element whose anchor it changes. If it removes `transform`, `translate`, `rotate` or `scale`, it also names that element itself, unless the value was exactly the usual one.

Only `absolute` and `fixed` elements have an *anchor*. A fixed element's is its nearest ancestor with `transform`, `filter`, `backdrop-filter`, `perspective`, `translate`, `rotate` or `scale`, or a `will-change` that names one. An absolute element's is its nearest ancestor that has one of those or isn't static. With no such ancestor, it's the page.

### Loading CSS

- **A page has 1 to 24 rules.** A selector is one class, id or tag, whose name has up to 40 ASCII letters, digits, hyphens and underscores, and doesn't begin as a number does. None comes twice, and none is `body` or `html`. Comments, strings, spacing, letter case, repeats and `!important` work as in CSS.
- **A refusal** gives the line and the reason, and changes nothing. Broken syntax, at-rules, other selectors and too many rules are refused. So is a `position`, `z-index`, `opacity` or `isolation` that isn't one of its plain keywords or numbers, and `var()` or a keyword such as `inherit` in any property that counts.
- **Only what counts is kept.** An effect that doesn't seal is dropped. Every other property is skipped, and so is any name in `will-change` but an effect or `auto`.
- **A `will-change` that a browser drops** is skipped whole, so an earlier one still counts. A browser takes only `auto` alone, or single names with one comma between each two, none of which is `auto`, `none`, `all`, `default` or `will-change`.
- **A note lists what was skipped,** and stays with its page through changes and Undo. It warns of names that begin with `display`, `float`, `overflow`, `contain`, `mask`, `animation`, `transform-style` or `content-visibility`, of an effect with `-webkit-` before its name, and of `position` and `z-index` in a `will-change`.
- **Loading a different page** is one step of Undo. The compared pair stays if both names remain, and otherwise is the last two elements, counting the body.
- **The box follows the workbench.** It's rewritten when the page changes, or when it's opened again. The reader's own text is then set aside, and "Bring back what I wrote" restores it.
- **Ctrl+Z** takes back typing in the box or the `z-index` field, as far as the last time that the workbench wrote there. It never takes back a fix, which is Undo's job.

### Links and reloads

"Copy link" gives an address that holds the page and the pair. A query of over 2,000 characters goes after a `#`, where no server can refuse it. A link that holds anything that the box wouldn't load is damaged, and changes nothing.

A reload shows the page and pair that were on the tab's workbench just before it, even after Back or Forward. A link opens over them as a step of Undo, and leaves the address once the workbench no longer matches it. If the browser can't store the workbench, it asks before leaving.

## Limits

- The page has only been tried in Chromium.
- The model leaves out flex and grid items, floats, text, clipping and the top layer. It takes every element for a block, so an inline tag such as `a` may stack differently on a real page.
- Values that aren't refused are taken on trust, so `transform: banana` seals here. "Check with my browser" drops a value that the browser would, and so may disagree. It stacks the usual value in place of any other that's taken on trust, so that nothing is fetched.
- "Check with my browser" agrees with a wrong answer for `mask-image: none, none`, and for an `if()`, `env()` or `attr()` that comes to `none`.
- `-webkit-mask` and `all` are skipped with no warning, as are others that may change the answer, such as `view-transition-name`. A link doesn't carry the note.
- The model has no offsets, and doesn't work out what a value does. So a fix may warn needlessly, as of `translateZ(0)`, and it doesn't warn of a box with a skipped `top` that goes between `static` and `relative`.
- Fixes are ranked by side effects, and not by warnings. A higher `z-index` may work and not be listed, where removing the number is.
- Only one text is set aside, so a draft is lost if an older text is brought back and the page then changes.
- A tab keeps just one workbench. If you open a link over your page, change it and press Back, your page is there only if the browser still has it in memory, as Chromium does for some minutes.
- A reload doesn't keep Undo, the note, a text that hasn't been loaded, predictions, the chapters' switches or the puzzles' score. To keep the workbench after its tab is closed, copy the link.
- Alt, Shift and an arrow move the tree's focused row, which may not be the selected element.
- On a phone, the picture's labels for very long names are small, and the paint order is easier to read.

## The code

| In site/src | What it holds |
|-|-|
| model | The rules and their proofs, with no vars or views. Start at paint.stet, and then fixes.stet |
| css | Reading a reader's CSS: its tokens, what each value means, and its rules |
| words | Verdicts, fixes and documents as text |
| stage | The tilting picture, in SVG |
| ui | Views that the essay and the workbench share |
| essay | The opening, the chapters and the puzzles |
| bench | The workbench. state.stet has what's on it, and keeping.stet what it opens with |

Tests lie beside the code, in files that are named for what they check, such as bench/undo_key.tests for Ctrl+Z. The page tests share their helpers in bench/steps.tests. The scripts in site/test drive the built site in Chromium, and share theirs in steps.mjs.

Of Stet's parts, the page uses the look, icons, toasts, extra/tree_view, extra/code_view and extra/undo. It leaves out extra/zoomable, since a drag here tilts the picture and there's nothing to pan to, and extra/panes, since the workbench is a figure in a scrolling essay. The lists of elements are too short to need a combobox. The text box isn't in a dialog, since it has to stay in sight of the changes that it follows.
