// Keeps the workbench through a reload. Each tab has its own, so no tab can overwrite another's.
import router
import ./link
import ./state { Setup }

const storage_key = "workbench"

var is_at_risk = false

fn kept() -> Setup? { link.read_query(try Storage.get(:tab, storage_key)) }

pub fn restore() { state.resume(kept() else return) }

fn save() {
  @is_at_risk = not Storage.set(:tab, storage_key, link.query_for(state.setup))

  // A reload would open a link in the address over what's been saved.
  if link.is_in_address() and not @is_at_risk { router.replace("/") }
}

// Saves each change from now on, and never returns.
pub fn follow_changes() {
  loop {
    seen = copy state.setup
    await until state.setup != seen
    save()
  }
}

// For when the workbench is as it was, but the address or what's kept may not be.
pub fn catch_up() {
  after_reload = link.from_address() else kept() else state.shop
  if after_reload != state.setup { save() }
}

// Back can bring this page back as it was left, after another in the same tab has saved its own.
task come_back {
  loop {
    await Window.wait_for(["pageshow"])
    catch_up()
  }
}

task warn {
  run while @is_at_risk

  await router.ask_before_leaving("This browser can’t keep the workbench. Leave anyway?")
}
