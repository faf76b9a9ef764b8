import test_tabs { BrowserTab, css, open_tab }
import ./steps { compare, headline, load, row, rows, said_of, send_to_a_friend, visit }
import ../model/document { Document }
import ../model/samples { own_sample, sample }

with test_tabs

const plain_notice =
  "Your CSS doesn’t say where its boxes lie, so here they’re plain, and all overlap each other."

const shop_spots_notice = "These names are all the shop's, so the boxes take the shop's spots, and only overlaps there count. Rename one to make them all overlap."

fn under_the_picture(tab: BrowserTab) -> List<Text> { tab.texts(css(".viewing .stage ~ *")) }

test "a reader's names get plain boxes, and can be compared, restyled, moved and checked" {
  tab = open_tab("/")
  expect not tab.is_visible(plain_notice)

  tab.visit(
    "/?page=0.body+1.tag-main.opacity+2.id-main.absolute.z9+1.main.relative&compare=body.main"
  )
  expect tab.is_visible(plain_notice)
    and tab.texts(css("#workbench .art text")) == ["main", "#main", ".main"]
  tab.type("First element", "#main")
  expect headline(tab) == ".main covers #main."
  expect tab.texts(css("#workbench p.headline .name")) == [".main", "#main"]

  tab.click(row("tag-main"))
  tab.click("opacity")
  expect headline(tab) == "#main covers .main."
  tab.drag(row("main"), row("id-main"))
  expect tab.texts(css("#workbench .label")) == ["body", "main flow", "#main 9", ".main auto"]
  tab.click("Check with my browser")
  expect tab.is_visible("Your browser stacked real elements in exactly this order.")
}

const three_shop_names = `.header { position: sticky; z-index: 1 } .card { position: relative; z-index: 3 } .chat { position: fixed; z-index: 2 }`

test "a page whose names happen to be the shop's is told so, after a reload and from its link" {
  tab = open_tab("/")
  load(tab, three_shop_names)
  compare(tab, ".header", ".card")
  expect headline(tab) == ".card is above .header, though they don’t overlap."
  expect said_of(tab, "Set z-index: 4 on .header") == "No other overlap changes."
  expect under_the_picture(tab) == [shop_spots_notice]
  tab.reload()
  expect under_the_picture(tab) == [shop_spots_notice]

  friend = send_to_a_friend(tab)
  expect under_the_picture(friend) == [shop_spots_notice]

  load(tab, three_shop_names.replace(".chat", ".help"))
  expect not tab.is_visible(shop_spots_notice)
  expect said_of(tab, "Set z-index: 4 on .header") == "Also puts .header over .help."
}

fn notices_for(tab: BrowserTab, document: Document) -> List<Text> {
  visit(tab, document, (:body, document.nodes[1].part))
  expect rows(tab) == document.parts().map(part => part.selector()).join(" ")
  under_the_picture(tab)
}

test "every page but the whole shop is told where its boxes lie, however it's styled or nested" {
  set_time_limit(2m)
  tab = open_tab("/")
  for size in 1..=10 {
    shop_names = Document.of(sample(u32(size)).nodes[..=size]) else panic("it's a tree")
    expect notices_for(tab, shop_names) == if size < 10 { [shop_spots_notice] } else { [] }
    expect notices_for(tab, own_sample(u32(size))) == [plain_notice]
  }
}

test "a chapter's page is told so on the workbench, and not in its chapter" {
  tab = open_tab("/")
  tab.click(css("#negative .choices button:first-child"))
  expect not tab.is_visible(shop_spots_notice)
  tab.click("Open in the workbench")
  expect under_the_picture(tab) == [shop_spots_notice]
  expect tab.count(css("small", text: shop_spots_notice)) == 1
}
