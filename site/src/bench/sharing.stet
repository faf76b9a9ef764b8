// Copying a link to what's on the workbench. keeping.stet opens one.
import browser
import icons { Icon }
import widgets/toasts
import ./link
import ./state

action copy_link() {
  skip if running

  address = "{window.location.origin}{window.location.pathname}{link.ending_for(state.setup)}"
  if await Clipboard.write(address) {
    toasts.show("Copied a link to this page and pair.", kind: :success)
  } else {
    toasts.show("This browser wouldn’t copy the link. It’s {address}", kind: :error, duration: 0s)
  }
}

pub view CopyLink() {
  <button class="ghost small" style.margin-inline-start="auto" on.click={copy_link()}>
    <Icon name={icons.link}/>"Copy link"
  </button>
}
