# Why the Menu Hides

An essay that you can play with, about CSS stacking contexts. It tilts a mock page into layers, to show why no `z-index` can lift a menu out of its parent's group.

- **Six chapters** each ask you to predict what covers what. Then the page is painted and tilts, and you can switch properties or drag an element to another parent.
- **The workbench** lets you restyle or move anything. Choose any two elements to see the ancestors whose comparison settled it, and the changes that would reverse it. A click makes one. It has Undo, a link to share, and a button that checks the paint order against your own browser. It also takes your own CSS.
- **Random puzzles** follow, for practice.

A reload shows the page and pair that were on the tab's workbench just before it, even after Back or Forward, though not its Undo. A link leaves the address once the workbench no longer matches it. If the browser can't store them, it asks before leaving. To keep them after the tab is closed, copy the link. Predictions, the chapters' switches, the puzzles' score, a text that hasn't been loaded and the note on what was skipped aren't kept.

It's written in Stet, whose pages are experimental, and it has only been tried in Chromium. These need Node 22.15 or later, and the tests need Chromium.

    stet run --watch    # serves it at http://127.0.0.1:8080
    stet test           # runs the tests, and with --scripts those in site/test too
    stet prove          # proves the claims
    stet release        # writes the site to site/dist

## The rules

The model follows CSS's paint order for plain blocks. An element is *sealed* if it's `fixed` or `sticky`, if it's positioned and has a `z-index`, or if it has one of thirteen effects, such as `opacity`. A static element's `z-index` is ignored. Each box keeps its spot however it's styled or moved, and the body can't be changed. It stands for the root, which in real CSS is `html`. Flex and grid items, floats, text, clipping and the top layer are left out, and the essay says so.

**One fix raises a static element,** as in "Set position: relative and z-index: 2 on .bar". Every other fix is a single change.

- It's for the loser of the two elements that settled the comparison, if that one is static and isn't the body. That may be the hidden element itself.
- Its number is one more than the winner's, and replaces any that the loser has. A winner that's static, or whose `z-index` is `auto`, counts as 0.
- It's left out where `position: relative` alone would do, and where the winner has the largest number there is. Like any fix, it's also left out if it doesn't work, which is when the element on top is inside the loser.
- It comes first, has side effects, a warning and a color like any other, and is one step of Undo.

These must always hold:

- A raise changes one element's position and `z-index`, and nothing else.
- The other fixes, and their order, are the same with it as without it.

**A fix warns of what it may move on a real page,** and then isn't colored as harmless.

- A move names the element that's moved. So does a change of position, unless it's between `static` and `relative`. Its descendants aren't named.
- Any other fix names each element whose *anchor* it changes. One that removes `transform`, `translate`, `rotate` or `scale` also names that element itself, unless the value is exactly the usual one that a tick gives. The names are in document order, and if there's none, there's no warning.
- Only `absolute` and `fixed` elements have an anchor. A fixed element's is its nearest ancestor with `transform`, `filter`, `backdrop-filter`, `perspective`, `translate`, `rotate` or `scale`, or a `will-change` that names one. An absolute element's is its nearest ancestor that has one of those or isn't static. With no such ancestor, it's the page.

The rule has a limit: the model has no offsets, and doesn't work out what a value does. So a box that's named may stay put, and a value such as `translateZ(0)` is warned of needlessly. And a box that isn't named may move: a skipped `top` still isn't warned of, when its box goes between `static` and `relative`.

**A typed `z-index` is capped, as in a browser.** A whole number of any length above 2147483647 counts as that, and one below -2147483648 counts as that. A note says so until the field is left, and the field then shows the capped number. What isn't a whole number or `auto` is refused. A link with a number past those two is damaged, and doesn't open.

### A reader's own page

"Use my own page" opens a text box that holds the workbench's page as nested CSS, to copy, edit or replace.

- **Each rule is an element,** and a rule inside it is its child. There are 1 to 24. A selector is one class, id or tag, with a name of up to 40 ASCII letters, digits, hyphens and underscores. None comes twice, and none is `body` or `html`. A name can't begin as a number does, like `.2xl`, since a browser drops that rule.
- **Comments, strings, spacing, letter case, repeats and `!important`** work as in CSS. A `z-index` is capped as when it's typed.
- **What seals.** `opacity` does below 1 or 100%, `isolation` as `isolate`, and `mix-blend-mode` unless it's `normal`. `transform`, `filter`, `backdrop-filter`, `clip-path`, `mask-image`, `perspective`, `translate`, `rotate` and `scale` do unless they're `none`. `will-change` does if it names any of those.
- **What's skipped.** Every other property is, and so is any other name in `will-change` but `auto`. A note lists them.
- **A `will-change` that a browser drops** is skipped whole, so an earlier one still counts, and the note lists "will-change". A browser takes only `auto` alone, or single names with one comma between each two, none of which is `auto`, `none`, `all`, `default` or `will-change`, in any letter case.
- **What's warned of.** The note warns of skipped names that begin with `display`, `float`, `overflow`, `contain`, `mask`, `animation`, `transform-style` or `content-visibility`, and of any of the thirteen effects with `-webkit-` before its name. In a `will-change`, it warns of all those, and of `position` and `z-index`. This list isn't complete: a skipped property that gets no warning, such as `view-transition-name`, may still change the answer on a real page.
- **What's refused.** Broken syntax, at-rules, other selectors and too many rules are. So is a `position`, `z-index`, `opacity` or `isolation` that isn't one of its plain keywords or numbers, and `var()` or a keyword such as `inherit` in any property that counts. A refusal gives the line and the reason, and changes nothing.
- **Other values are taken on trust.** So `transform: banana` seals here, though a browser would drop it. "Check with my browser" drops it too, and so may disagree. It stacks the usual value in place of any other that's taken on trust, so that nothing is fetched.
- **Loading** a different page is one step of Undo. The pair stays if both names remain, and otherwise is the last two elements, counting the body.
- **The boxes** keep their pictures and spots if all the names are the shop's. Otherwise they're plain, and all overlap each other. A notice under the workbench's picture says which, unless the page has just the shop's ten names. Names can't tell whose page it is, so a chapter's page gets the notice too, once it's on the workbench.
- **Only what counts is kept.** An effect that doesn't seal is dropped, and so is a skipped name in `will-change`. An opacity is read in 32 bits, as in a browser, so 0.99999999 is 1. An effect that's unticked and ticked again gets the usual value.
- **The box follows the workbench.** It's rewritten when the page changes, or when it's opened again. "Bring back what I wrote" then restores the last text that the reader wrote. The note stays with its page through changes and Undo.
- **Ctrl+Z** takes back typing, as far as the last time that the workbench wrote in the box. So it does in the `z-index` field. It never takes back a fix, which is Undo's job.
- **More than six side effects** are folded.
- **A link** whose query would be over 2,000 characters has it after a `#`, where no server can refuse it. A link with a value that the box wouldn't load is damaged.

These must always hold:

- The box's text, and the link, load back as the very page that's on the workbench.
- "Bring back what I wrote" gives only a text that the reader wrote, and the box never joins two texts by itself.
- A loaded page stacks as a browser stacks that CSS without what was skipped, and every rule about the paint order and the fixes holds for it.
- Nothing that's pasted or linked is ever run or fetched.

### Proved of the model, for every page

An element's *level* is what it competes with: its `z-index`, or 0 if it's positioned or sealed and has no number that counts. An ordinary box is below 0, and above the negative numbers.

**The paint order**

- It lists every element exactly once, and the picture is given its layers in that order.
- Nothing from outside a sealed group lands between its members. Against an outsider, a member does exactly as well as its group, whatever its number.
- Of two elements that compete directly, the one with the higher level is on top, and a tie goes to the later one in the HTML. So siblings that are styled alike never trade places.

**Comparing two elements**

- Any two get a verdict, which agrees with the paint order. It names the two elements, or ancestors of theirs, that settled it, and gives a reason that's true of them.
- The two lines of ancestors run together from the body, and part at just those two. If the upper element is painted as part of the lower one, the lower one's line simply ends.
- After a load, the compared pair is the old one if both are still there, and otherwise the last two elements. It always gets a verdict.

**Changes**

- A restyling alters one property of one element, and a raise sets one element's position and `z-index`. Nothing else changes.
- A move takes an element's children along, and lands just before the sibling that's named, or else last. Every style, every other parent and the rest of the HTML's order stay as they were.
- A change is refused only if it would change the body, put an element inside itself, or name an element that isn't there or a sibling in another parent.
- A typed whole number of any length is read as itself, or as the cap that it's past, and is marked as capped only then. Anything else but `auto` or a blank is refused.

**Fixes**

- Every suggested fix can be made, and puts the chosen element on top of the other. That holds because each is tried in the model before it's suggested.
- No kind of fix is missed. If a single change to an element would reverse the comparison, exactly one change of that kind is suggested for that element. The kinds are changing its position, setting or removing its `z-index`, adding an effect, removing a particular effect, and moving it. So a higher number may work and not be listed, where removing the number is.
- A raise is offered just when the rule above calls for one and it works. It has the rule's element and number, and comes first, with all the single changes after it. It never takes an effect away, or restyles an element that has a position.
- A fix's side effects are exactly the other pairs that trade places and whose boxes overlap in the model. On a page with a name that isn't the shop's, that's every pair that trades places. If all the names are the shop's, only pairs that overlap in the shop count, even if the reader wrote the page.
- A fix warns of exactly the elements that the rule above says it may move, once each and in document order. With no warning, every element keeps its parent and its anchor, and no position changes but between `static` and `relative`. An element that loses a `transform`, `translate`, `rotate` or `scale` is always named, unless that had the usual value. A real box may still move, as when it has a `top` that was skipped.

Working out the order, a verdict, a change or the fixes always ends, without a panic. The proofs suppose that the stack and memory don't run out, and a page has at most 24 elements and the body.

**Where the proofs stop.** They're about the model, and not about a browser.

- They take as given what seals an element, what level a style has, which effects a `will-change` names, which names are the shop's and where its boxes lie. They take the rule for a warning as given too, and that the usual values shift nothing. No test measures what really moves in a browser.
- What comes in is only tested. That's reading CSS or a link, and turning a drop, or a typed number once it's been read, into a change.
- What's shown is only tested. That's the picture, the colors and every sentence, including a fix's own wording.

### Checked as it runs

That a page is one tree, with no element twice, is checked whenever one is read or made. A link's page is also checked to load back from its own CSS. A change that makes sense is proved to leave a tree.

### Only tested

- That the model is CSS, which includes what seals and what level a style has. Generated pages, whose elements have up to three effects, are compared with a separate version of the CSS specification's steps. Sixty of them, and each seal by itself, are compared with real elements in Chromium.
- That a reader's CSS is read as a browser reads it. A script gives Chromium and the workbench the same 150 generated texts, about 70 values one at a time and about 150 odd `will-change` lists, and compares their orders. It makes every element a block, so an inline tag such as `a` may stack differently on a real page. What's refused and what's skipped are tested by examples.
- That the box's text and the link load back as the same page, on generated pages with awkward names and values. A script checks that no address in a value is requested.
- That Ctrl+Z never garbles the box or the `z-index` field. It's pressed in Chromium, among random edits, loads, fixes and Undos.
- That a reload keeps the workbench wherever the tab has been. A script reloads after thirty random walks through links, changes, Back and Forward.
- That 24 elements stay readable and quick. Every label of the deepest page is measured and clicked in a window 1366 wide. On a phone, the picture's labels for very long names are small, and the paint order is easier to read. A script times a change on sixteen shapes of page, and allows a second for a busy machine. The slowest took about 90 ms.
- That the caps are a browser's. Numbers of up to 100,000 digits are compared with what Chromium makes of the same text.
- That "Check with my browser" says when it disagrees. Extra style rules make Chromium give every order of three elements, and leave each one out.
- That the picture shows those layers. Its shapes are read back in every chapter and on twelve generated pages, and each box is measured against the model's. No test looks at its pixels.
- That a fix is the gentlest of its kind, that the gentlest come first after any raise, and that a side effect is listed only once.
- That a raise only fails to work when the element on top is inside the loser.
- That the method in the essay's closing steps gives the model's answer, and that an explanation's sentences are true of its page. Both are tried on every pair of generated pages.
- All else that's drawn or put into words, which includes the lines of ancestors, the fixes with their warnings and colors, the note on a capped number and the groups' cases on the screen, and the controls, Undo, links, reloads and puzzles.

## Limits

- A tab keeps just one workbench. If you open a link over your page, change it and press Back, your page is there only if the browser still has it in memory, as Chromium does for some minutes.
- "Check with my browser" agrees with a wrong answer for `mask-image: none, none`, and for an `if()`, `env()` or `attr()` that comes to `none`.
- `-webkit-mask` and `all` are skipped with no warning, and a link doesn't carry the note.
- Only one text is set aside, so a draft is lost if an older text is brought back and the page then changes.
- Alt, Shift and an arrow move the tree's focused row, which may not be the selected element.
- Fixes are ranked by side effects, and not by warnings.

## The code

| In site/src | |
|-|-|
| model | The rules and their proofs, with no vars or views. Start at paint.stet. changes.stet says what a change has to do, likeness.stet what a comparison depends on, and placement.stet what a fix may move |
| css | Reading a reader's CSS: its tokens, what each value means, and its rules |
| words | Verdicts, fixes and documents as text |
| stage | The tilting picture, in SVG |
| ui | Views that the essay and the workbench share |
| essay | The opening, the chapters and the puzzles |
| bench | The workbench |

Of Stet's parts, it uses the look, icons, toasts, extra/tree_view, extra/code_view and extra/undo. It leaves out extra/zoomable, since a drag here tilts the picture and there's nothing to pan to, and extra/panes, since the workbench is a figure in a scrolling essay and doesn't fill a window. The lists of elements are too short to need a combobox, so they're plain selects. The text box is code_view's `CodeField`, and isn't in a dialog, since it has to stay in sight of the changes that it follows.
