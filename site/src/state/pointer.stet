// What a mouse, a pen or a finger does in the two views.
import shading { Vec2, vec2 }
import extra/gestures
import ../lens
import ./scene
import ./torch

var pointers = gestures.Pointers.new()

fn is_drawing(event: PointerEvent) -> Bool { torch.drawn_by == :pointer(event.id) }

// While one pointer draws, any other is ignored, since it may be a palm.
fn is_bystander(event: PointerEvent) -> Bool { torch.drawn_by is :pointer(id) and id != event.id }

// Converts pixels to fractions of the element that an event came from.
fn uv_of(event: PointerEvent, x: F64, y: F64) -> Vec2 {
  vec2(F32(x / max(event.width, 1.0)), F32(y / max(event.height, 1.0)))
}

// ## In the large view

pub fn press(event: PointerEvent) {
  if event.button != 0 or is_bystander(event) { return }
  scene.move_tool(uv_of(event, event.x, event.y))
  if torch.is_bending { torch.begin_line(:pointer(event.id)) } else { @pointers.press(event) }
}

// A finger can't hover, so one finger carries the magnet, and it takes two to move the lens.
pub fn move(event: PointerEvent) {
  if is_bystander(event) { return }
  scene.move_tool(if @pointers.count() > 1 { none } else { uv_of(event, event.x, event.y) })
  if is_drawing(event) { return scene.extend_line() }
  motion = @pointers.move(event) else return
  if torch.is_bending or (event.touch and motion.pointer_count == 1) { return }
  uv_moved = uv_of(event, motion.dx, motion.dy)
  scene.move_lens(uv_moved, F32(motion.scale), uv_of(event, motion.x, motion.y))
}

pub fn lift(event: PointerEvent) {
  if @pointers.lift(event) { scene.flip_magnet() }
  if is_drawing(event) { torch.finish_line() }
}

pub fn cancel(event: PointerEvent) {
  @pointers.cancel(event)
  if is_drawing(event) { torch.wipe_line() }
}

// The pointer has left the picture, or the focus has.
pub fn leave() {
  if torch.is_bending { scene.rest_flame() } else { scene.put_magnet_away() }
}

pub fn turn_wheel(event: PointerEvent) {
  if torch.is_bending { return }
  motion = gestures.wheel(event, always_zooms: true)
  scene.move_lens(Vec2.zero(), F32(motion.scale), uv_of(event, motion.x, motion.y))
}

// ## In the small view

pub fn aim_lens(event: PointerEvent) {
  if is_bystander(event) { return }
  aspect = F32(max(event.width, 1.0) / max(event.height, 1.0))
  camera = lens.whole_sign(scene.world.layout, aspect)
  scene.aim_lens(lens.point_in(camera, uv_of(event, event.x, event.y)))
}
