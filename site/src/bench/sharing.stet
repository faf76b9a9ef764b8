// Copying a link to what's on the workbench, and arriving by one.
import browser
import icons { Icon }
import router
import widgets/toasts
import ./keeping
import ./link
import ./state

// A link opens over what the tab had, so Undo brings that back.
task arrive {
  keeping.restore()
  open_link()
  await keeping.follow_changes()
}

// The address can change without loading the page again, as at a jump to a chapter, at Back, or at
// a link that differs only after its `#`.
task follow_address {
  loop {
    seen = copy router.url
    await until router.url != seen
    if link.is_query(router.fragment()) { open_link() }
    keeping.catch_up()
  }
}

fn open_link() {
  if not link.is_in_address() { return }
  if link.from_address() is some(setup) {
    state.show(setup)
  } else {
    toasts.show(
      "That link is damaged, so the workbench hasn’t changed.",
      kind: :warning,
      duration: 0s,
    )
  }
}

action copy_link() {
  skip if running

  address = "{window.location.origin}{window.location.pathname}{link.ending_for(state.setup)}"
  if await Clipboard.write(address) {
    toasts.show("Copied a link to this page and pair.", kind: :success)
  } else {
    toasts.show("This browser wouldn’t copy the link. It’s {address}", kind: :error, duration: 0s)
  }
}

pub view CopyLink() {
  <button class="ghost small" style.margin-inline-start="auto" on.click={copy_link()}>
    <Icon name={icons.link}/>"Copy link"
  </button>
}
