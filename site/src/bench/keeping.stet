// What the workbench opens with, and how a reload comes to keep it.
//
// 1. The page restores the setup that the tab has kept, or else starts with the shop.
// 2. A link in the address opens over that, so Undo brings back what the tab had.
// 3. Each change from then on is saved. So is a workbench that a reload would no longer open, as
//    may happen after Back or Forward.
// 4. A save takes any link out of the address, or a reload would open it over what's been saved.
// 5. If a save fails, the link stays, and the browser asks before the page is left.
import router
import widgets/toasts
import ./link
import ./state { Setup }

// Each tab has its own storage, so no tab can overwrite another's workbench.
const storage_key = "workbench"

var has_save_failed = false

task open_then_save_changes {
  if kept() is some(setup) { state.resume(setup) }
  if has_link() { open_link() }
  loop {
    seen = copy state.setup
    await until state.setup != seen
    save()
  }
}

// The address can change without loading the page again, as at a jump to a chapter, at Back, or at
// a link that differs only after its `#`.
task follow_address {
  loop {
    seen = copy router.url
    await until router.url != seen
    if has_link_in_fragment() { open_link() }
    save_if_a_reload_would_differ()
  }
}

// Back can bring this page back as it was left, after another in the same tab has saved its own.
task come_back {
  loop {
    await Window.wait_for(["pageshow"])
    save_if_a_reload_would_differ()
  }
}

task warn {
  run while @has_save_failed

  await router.ask_before_leaving("This browser can’t keep the workbench. Leave anyway?")
}

fn open_link() {
  if linked() is some(setup) {
    state.show(setup)
  } else {
    toasts.show(
      "That link is damaged, so the workbench hasn’t changed.",
      kind: :warning,
      duration: 0s,
    )
  }
}

fn save_if_a_reload_would_differ() {
  after_reload = linked() else kept() else state.shop
  if after_reload != state.setup { save() }
}

fn save() {
  @has_save_failed = not Storage.set(:tab, storage_key, link.query_for(state.setup))
  if has_link() and not @has_save_failed { router.replace("/") }
}

fn kept() -> Setup? { link.read_query(try Storage.get(:tab, storage_key)) }

// It's none if the address has no link, or a damaged one. A link after the `#` wins.
fn linked() -> Setup? {
  if has_link_in_fragment() { return link.read_query(router.fragment()) }
  link.read(try router.query("page"), try router.query("compare"))
}

fn has_link() -> Bool { has_link_in_fragment() or router.query("page") is not none }

fn has_link_in_fragment() -> Bool { link.is_query(router.fragment()) }
