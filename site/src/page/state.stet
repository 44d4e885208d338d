// Bending a tube, and the pointer and the keys in the two views.
import shading { Vec2, saturate, vec2 }
import extra/gestures
import widgets/toasts
import ../lens
import ../state/changes
import ../state/hanging
import ../state/scene
import ../state/settings
import ../state/your_own
import ../tube/sketch { Purpose }

const middle = vec2(0.5, 0.5)

var pointers = gestures.Pointers.new()

// ## Bending a tube

pub live is_bending = scene.world.sketch() is not none
pub live purpose = scene.world.sketch()?.purpose
pub live glass_left = scene.world.sketch()?.percent_left()

// What's drawing the line.
type Hand = nobody | pointer(id: Int) | keys
var drawn_by = Hand.nobody

fn is_drawing(event: PointerEvent) -> Bool { @is_bending and @drawn_by == :pointer(event.id) }

// While one pointer draws, any other is ignored, since it may be a palm.
fn is_bystander(event: PointerEvent) -> Bool {
  @is_bending and @drawn_by is :pointer(id) and id != event.id
}

fn wipe_line() {
  @drawn_by = :nobody
  scene.wipe_line()
}

pub fn toggle_bending(wanted: Purpose) {
  if @purpose == wanted { return scene.stop_bending() }
  your_own.catch_up()
  match wanted {
    :new_sign => scene.start_new_sign()
    :addition if scene.obstacle is none => scene.start_addition(hanging.bench)
    :addition => return
  }

  @drawn_by = :nobody
}

fn finish_bending() {
  your_own.catch_up()
  if not @is_bending { return }
  if scene.world.sketched_sign() is some(made) {
    changes.make_own(made, made.parts.size - 1, scene.world.lens.bench())
    settings.set_power(true)
    settings.set_pace(:normal)
  } else {
    toasts.show("That's too short for a tube. Try a longer line.")
    wipe_line()
  }
}

// ## The pointer in the large view

pub fn press(event: PointerEvent) {
  if event.button != 0 or is_bystander(event) { return }
  scene.move_tool(uv_of(event, event.x, event.y))
  if @is_bending {
    @drawn_by = :pointer(event.id)
    scene.extend_line()
  } else {
    @pointers.press(event)
  }
}

// A finger can't hover, so one finger carries the magnet, and it takes two to move the lens.
pub fn move(event: PointerEvent) {
  if is_bystander(event) { return }
  scene.move_tool(if @pointers.count() > 1 { none } else { uv_of(event, event.x, event.y) })
  if is_drawing(event) { return scene.extend_line() }
  motion = @pointers.move(event) else return
  if @is_bending or (event.touch and motion.pointer_count == 1) { return }
  uv_moved = uv_of(event, motion.dx, motion.dy)
  scene.move_lens(uv_moved, F32(motion.scale), uv_of(event, motion.x, motion.y))
}

pub fn lift(event: PointerEvent) {
  if @pointers.lift(event) { scene.flip_magnet() }
  if is_drawing(event) { finish_bending() }
}

pub fn cancel(event: PointerEvent) {
  @pointers.cancel(event)
  if is_drawing(event) { wipe_line() }
}

pub fn leave() {
  if @is_bending { scene.rest_flame() } else { scene.put_magnet_away() }
}

pub fn turn_wheel(event: PointerEvent) {
  if @is_bending { return }
  motion = gestures.wheel(event, always_zooms: true)
  scene.move_lens(Vec2.zero(), F32(motion.scale), uv_of(event, motion.x, motion.y))
}

// Converts pixels to fractions of the element that an event came from.
fn uv_of(event: PointerEvent, x: F64, y: F64) -> Vec2 {
  vec2(F32(x / max(event.width, 1.0)), F32(y / max(event.height, 1.0)))
}

// ## The keys in the large view

pub fn press_key(event: KeyEvent) {
  if @is_bending and @drawn_by is :pointer(_) { return }
  if event.key is "Enter" | " " {
    if not event.repeat { click_by_key() }
  } else {
    move_by_key(gestures.key(event, 1.0, 1.0) else return)
  }

  event.prevent_default()
}

// This begins a line or ends it. Otherwise it holds up the magnet, or flips one that's already up.
fn click_by_key() {
  if not @is_bending {
    if scene.world.tool.position() is none { scene.move_tool(middle) } else { scene.flip_magnet() }
  } else if @drawn_by == :keys {
    finish_bending()
  } else {
    @drawn_by = :keys
    move_torch(Vec2.zero())
  }
}

// An arrow's motion is the wall's, which goes the other way from the arrow.
fn move_by_key(motion: gestures.Motion) {
  uv_moved = vec2(F32(motion.dx), F32(motion.dy))
  if @is_bending { return move_torch(-uv_moved / 2) }
  scene.move_lens(uv_moved, F32(motion.scale), middle)
}

fn move_torch(uv_moved: Vec2) {
  scene.move_tool(((scene.world.tool.position() else middle) + uv_moved).map(saturate))
  if @drawn_by == :keys { scene.extend_line() }
}

pub fn escape() {
  if @is_bending { scene.stop_bending() } else { scene.put_magnet_away() }
}

// ## The pointer in the small view

pub fn aim_lens(event: PointerEvent) {
  if is_bystander(event) { return }
  aspect = F32(max(event.width, 1.0) / max(event.height, 1.0))
  camera = lens.whole_sign(scene.world.layout, aspect)
  scene.aim_lens(lens.point_in(camera, uv_of(event, event.x, event.y)))
}
