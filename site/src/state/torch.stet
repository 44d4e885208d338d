// Bending a tube, whether by a pointer or by the keyboard.
import widgets/toasts
import ../tube/sketch { Purpose }
import ./changes
import ./hanging
import ./scene
import ./settings
import ./your_own

pub live is_bending = scene.world.sketch() is not none
pub live purpose = scene.world.sketch()?.purpose
pub live glass_left = scene.world.sketch()?.percent_left()

// What's drawing the line. Looking elsewhere or hanging a sign can end the bending at any time, so
// `begun_by` only counts while it lasts.
pub type Hand = nobody | pointer(id: Int) | keyboard
var begun_by = Hand.nobody
pub live drawn_by = if @is_bending { @begun_by } else { Hand.nobody }

pub fn toggle_bending(wanted: Purpose) {
  if @purpose == wanted { return scene.stop_bending() }
  your_own.catch_up()
  match wanted {
    :new_sign => scene.start_new_sign()
    :addition if scene.obstacle is none => scene.start_addition(hanging.bench)
    :addition => return
  }

  @begun_by = :nobody
}

// The line begins at the flame.
pub fn begin_line(hand: Hand) {
  @begun_by = hand
  scene.extend_line()
}

pub fn wipe_line() {
  @begun_by = :nobody
  scene.wipe_line()
}

pub fn finish_line() {
  // If another tab has saved a sign, this may hang it, which drops the line.
  your_own.catch_up()
  if not @is_bending { return }
  if scene.world.sketched_sign() is some(made) {
    changes.make_own(made, made.parts.size - 1, scene.world.lens.bench())
    settings.set_power(true)
    settings.set_pace(:normal)
  } else {
    toasts.show("That's too short for a tube. Try a longer line.")
    wipe_line()
  }
}
