// What this tab does when another saves "Your own".
import widgets/toasts
import ./changes
import ./hanging
import ./scene
import ./your_own

// Undoing anything here would erase the other tab's sign, and so would changing the one that it has
// replaced.
pub fn follow_other_tab() {
  changes.forget_all()
  if hanging.shape != :own { return }
  if your_own.layout is some(latest) {
    hanging.hang(:own, latest, chosen: min(scene.chosen_tube, latest.parts.size - 1))
    announce("“Your own” was changed in another tab.")
  } else {
    hanging.hang_ready_made(:cocktail)
    announce("“Your own” was taken back in another tab.")
  }
}

// This tab is usually hidden while another is used, and a notice would be gone before it was seen.
action announce(notice: Text) {
  restart if running

  while not Window.is_visible() { await Window.wait_for(["visibilitychange"]) }
  toasts.show(notice)
}

task catch_up_on_return {
  loop {
    await Window.wait_for(["visibilitychange", "pageshow"])
    your_own.catch_up()
  }
}
