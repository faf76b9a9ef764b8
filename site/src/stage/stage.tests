import test_tabs { BrowserTab, css, open_tab, wait }
import ../model/part { shop_parts }
import ./pictures { drawn, labeled }
import ../bench/steps { compared, deepest, load, paint_order, row, visit }
import ../model/paint
import ../model/samples { sample }

with test_tabs

// Each layer's pane is higher on the screen than the one that's drawn before it.
fn rises(tab: BrowserTab, scope: Str) -> Bool {
  panes = tab.bounding_boxes(css("{scope} .sheet"))
  panes.size > 1 and every at in 1..panes.size { panes[at].y < panes[at - 1].y - 5.0 }
}

test "each chapter's picture is drawn in the order that was worked out by hand" {
  tab = open_tab("/")
  expect drawn(tab, ".opening") == "body main card header nav menu banner"
  for (chapter, order) in [
    ("#ties", "body main card header menu banner"),
    ("#position", "body header main banner card menu"),
    ("#seal", "body main card header menu banner"),
    ("#versions", "body banner sticker header menu"),
    ("#negative", "body header main card glow"),
    ("#moving", "body header main card tooltip banner"),
  ] {
    tab.click(css("{chapter} .choices button:first-child"))
    expect drawn(tab, chapter) == order and labeled(tab, chapter) == order
  }
}

test "random pages are drawn, stacked, labeled, described and listed in paint order" {
  set_time_limit(3m)
  tab = open_tab("/")
  tab.set_reduced_motion(true)
  for seed in 100..112 {
    document = sample(u32(seed))
    visit(tab, document, (:menu, :banner))
    wait(100ms)
    parts = paint.order(document).map(at => document.nodes[at].part)
    names = parts.map(part => part.name())
    expect drawn(tab, "#workbench") == names.join(" ") and rises(tab, "#workbench")
    expect labeled(tab, "#workbench") == names.join(" ")
    expect tab.attribute(css("#workbench .stage > svg"), "aria-label")
      == "A mock page. From the top down: {names.reversed().join(", ")}."
    expect tab.texts(css(".paint-order button")) == parts.map(part => part.selector())
  }
}

test "after a change, the layers glide into their new order" {
  tab = open_tab("/")
  tab.click("backdrop-filter")
  wait(2s)
  expect drawn(tab, "#workbench")
    == "body main header nav glow card tooltip banner sticker chat menu"
  expect rises(tab, "#workbench")
}

test "a case inside a case is drawn too, from its root's layer to its top member's" {
  tab = open_tab(
    "/?page=0.body+1.main.opacity+2.card.transform+3.tooltip+2.glow+1.chat.fixed&compare=card.chat"
  )
  expect drawn(tab, "#workbench") == "body main glow card tooltip chat"
  expect tab.count(css("#workbench .floor")) == 2 and tab.count(css("#workbench .lid")) == 2
  for root in ["main", "card"] {
    expect tab.count(css("#workbench .layer[data-part={root}] .floor")) == 1
    expect tab.count(css("#workbench .layer[data-part=tooltip] [data-group={root}]")) == 1
  }
}

// Otherwise the words and the side effects would be about overlaps that aren't in the picture.
test "face on, each element is drawn in the box that the model gives it" {
  tab = open_tab("/")
  tab.type(css("#workbench .tilt input"), "0")
  wait(2s)
  page = tab.bounding_box(css("#workbench .art.part-body .box"))
  scale = page.width / F64(page_area.width)
  for part in shop_parts {
    box = tab.bounding_box(css("#workbench .art.part-{part.name()} .box"))
    seen = [box.x - page.x, box.y - page.y, box.width, box.height]
    area = boxes.area(sample(0), part)
    for at, length in [area.left, area.top, area.width, area.height] {
      expect (seen[at] / scale - F64(length)).abs() < 1.5
    }
  }
}

// The labels that run off the right of the workbench's picture.
fn cut_off(tab: BrowserTab) -> List<Text> {
  picture = tab.bounding_box(css("#workbench .stage > svg"))
  labels = css("#workbench .label text")
  texts = tab.texts(labels)
  var found = List<Text>()
  for at, box in tab.bounding_boxes(labels) {
    if box.x + box.width > picture.x + picture.width { found.push(texts[at]) }
  }

  found
}

test "a phone shows every digit of the largest number, two groups deep" {
  tab = open_tab(
    "/?page=0.body+1.main.opacity+2.card.transform+3.tooltip.absolute.z2147483647&compare=card.tooltip"
  )
  tab.resize(360, 740)
  expect cut_off(tab) == []
}

test "no label is cut off, however long its number, deep its group or wide the window" {
  set_time_limit(3m)
  tab = open_tab("/")
  parts = shop_parts.filter(part => part != :body)
  for z_index in ["999999", "-2147483648"] {
    for names in [parts, parts.reversed()] {
      var page = "0.body"
      for at, part in names { page.add("+{at + 1}.{part.name()}.fixed.z{z_index}") }
      tab.visit("/?page={page}&compare={names[8].name()}.{names[9].name()}")

      // Each of these gives the labels another size.
      for width in [1600, 1280, 360] {
        tab.resize(width, 800)
        expect cut_off(tab) == []
      }
    }
  }
}

test "on the deepest page, every label can be read and picked" {
  set_time_limit(4m)
  (stem, z_index) = each(("n", 1), ("W".repeat(38), -2_147_483_648))
  tab = open_tab("/")
  tab.resize(1366, 768)
  tab.set_reduced_motion(true)
  load(tab, deepest(stem, z_index))
  wait(1s)
  names = ["body"] + List.filled_by(23, at => ".{stem}{at + 1}") + [".top"]
  expect paint_order(tab) == names.join(" ") and compared(tab) == ".{stem}23 .top"
  expect tab.has_text(
    css("#workbench .reasons"),
    ".{stem}1 and .top both count as {z_index}. The tie goes to .top,",
  )

  spots = tab.bounding_boxes(css("#workbench .label text"))
  picture = tab.bounding_box(css("#workbench .stage > svg"))
  expect cut_off(tab) == [] and spots.all(spot => spot.height >= 11.0)
  expect picture.y < spots[24].y and spots[0].y + spots[0].height < picture.y + picture.height
  expect every at in 1..spots.size { spots[at].y + spots[at].height < spots[at - 1].y }
  for name in names {
    part = Part.from_selector(name) else panic("it's a selector")
    tab.click(css("#workbench .label.part-{part.name()} text"))
    expect tab.texts(css(".inspector h3")) == ["Styles of {name}"]
  }

  for width in [360, 1366] {
    tab.resize(width, 768)
    expect cut_off(tab) == []
    for frame in ["html", "#workbench [role=tree]", ".paint-order", ".suggestions"] {
      expect not tab.overflows_horizontally(css(frame))
    }
  }

  tab.hover("position")
  tab.drag(row("class-top"), row("class-{stem}22"))
  expect tab.attribute(css("#workbench [role=treeitem]:has([data-part=class-top])"), "aria-level")
    == "24"
}
