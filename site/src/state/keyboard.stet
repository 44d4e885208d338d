// What the keyboard does in the large view, and what Escape does anywhere.
import shading { Vec2, saturate, vec2 }
import extra/gestures
import ./scene
import ./torch

const middle = vec2(0.5, 0.5)

pub fn press(event: KeyEvent) {
  if torch.drawn_by is :pointer(_) { return }
  if event.key is "Enter" | " " {
    if not event.repeat { click_by_key() }
  } else {
    move_by_key(gestures.key(event, 1.0, 1.0) else return)
  }

  event.prevent_default()
}

// This begins a line or ends it. Otherwise it holds up the magnet, or flips one that's already up.
fn click_by_key() {
  if not torch.is_bending {
    if scene.world.tool.position() is none { scene.move_tool(middle) } else { scene.flip_magnet() }
  } else if torch.drawn_by == :keyboard {
    torch.finish_line()
  } else {
    move_flame(Vec2.zero())
    torch.begin_line(:keyboard)
  }
}

// An arrow's motion is the wall's, which goes the other way from the arrow.
fn move_by_key(motion: gestures.Motion) {
  uv_moved = vec2(F32(motion.dx), F32(motion.dy))
  if torch.is_bending { return move_flame(-uv_moved / 2) }
  scene.move_lens(uv_moved, F32(motion.scale), middle)
}

// With no flame in the picture, it starts from the middle.
fn move_flame(uv_moved: Vec2) {
  scene.move_tool(((scene.world.tool.position() else middle) + uv_moved).map(saturate))
  if torch.drawn_by == :keyboard { scene.extend_line() }
}

pub fn escape() {
  if torch.is_bending { scene.stop_bending() } else { scene.put_magnet_away() }
}
