// Copying a link to what's on the workbench, and arriving by one.
import browser
import icons { Icon }
import router
import widgets/toasts
import ./link
import ./state

task open_link {
  page = router.query("page") else return
  if link.read(page, router.query("compare") else "") is some(setup) {
    state.show(setup)
  } else {
    toasts.show(
      "That link is damaged, so the workbench has its usual page.",
      kind: :warning,
      duration: 0s,
    )
  }
}

action copy_link() {
  skip if running

  address = "{window.location.origin}{window.location.pathname}{link.query_for(state.setup)}"
  if await Clipboard.write(address) {
    toasts.show("Copied a link to this page and pair.", kind: :success)
  } else {
    toasts.show("This browser wouldn’t copy the link. It’s {address}", kind: :error, duration: 0s)
  }
}

pub view CopyLink() {
  <button class="ghost small" style.margin-inline-start="auto" on.click={copy_link()}>
    <Icon name={icons.link}/>"Copy link"
  </button>
}
