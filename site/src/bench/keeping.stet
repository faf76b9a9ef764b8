// Keeps the workbench through a reload. Each tab has its own, so no tab can overwrite another's.
import router
import ./link
import ./state

const storage_key = "workbench"

var is_at_risk = false

pub fn restore() {
  query = Storage.get(:tab, storage_key) else return
  state.resume(link.read_query(query) else return)
}

pub fn save() {
  @is_at_risk = not Storage.set(:tab, storage_key, link.query_for(state.setup))
}

// Saves each change from now on, and never returns.
pub fn follow_changes() {
  loop {
    seen = copy state.setup
    await until state.setup != seen
    save()

    // A link in the address is now out of date, and a reload would open it over the change.
    has_link = router.query("page") is not none or link.is_query(router.fragment())
    if has_link and not @is_at_risk { router.replace("/") }
  }
}

task warn {
  run while @is_at_risk

  await router.ask_before_leaving("This browser can’t keep the workbench. Leave anyway?")
}
