// Copying a link to what's on the workbench, and arriving by one.
import browser
import icons { Icon }
import router
import widgets/toasts
import ./keeping
import ./link
import ./state { Setup }

// A link opens over what the tab had, so Undo brings that back.
task arrive {
  keeping.restore()
  open_link()
  await keeping.follow_changes()
}

// A link that differs only after its `#` doesn't load the page again.
task follow_fragment {
  loop {
    seen = router.fragment()
    await until router.fragment() != seen
    if link.is_query(router.fragment()) {
      open_link()
    } else if link.is_query(seen) {
      keeping.save()  // A jump to a chapter has taken the link out of the address.
    }
  }
}

fn open_link() {
  if link.is_query(router.fragment()) { return open(link.read_query(router.fragment())) }
  page = router.query("page") else return
  open(link.read(page, router.query("compare") else ""))
}

fn open(linked: Setup?) {
  if linked is some(setup) {
    state.show(setup)
  } else {
    toasts.show(
      "That link is damaged, so the workbench hasn’t changed.",
      kind: :warning,
      duration: 0s,
    )
  }
}

action copy_link() {
  skip if running

  address = "{window.location.origin}{window.location.pathname}{link.ending_for(state.setup)}"
  if await Clipboard.write(address) {
    toasts.show("Copied a link to this page and pair.", kind: :success)
  } else {
    toasts.show("This browser wouldn’t copy the link. It’s {address}", kind: :error, duration: 0s)
  }
}

pub view CopyLink() {
  <button class="ghost small" style.margin-inline-start="auto" on.click={copy_link()}>
    <Icon name={icons.link}/>"Copy link"
  </button>
}
