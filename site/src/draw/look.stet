// The colors and the small formulas that all of the drawing shares.
import shading { Camera2d, Rgb, Vec2, exp, rgb, saturate, smoothstep }
import ../rules/gas { Gas }

pub const electron_color = rgb(0.12, 0.62, 1)
pub const ion_color = rgb(0.95, 0.2, 0.85)

pub table glow_color(filling: Gas) -> Rgb {
  :neon    => rgb(1, 0.078, 0.022)
  :argon   => rgb(0.17, 0.07, 1)
  :helium  => rgb(1, 0.29, 0.09)
  :krypton => rgb(0.08, 0.5, 0.2)
}

// What a shader knows of the picture that it's in. `pixel` is one pixel's width on the wall, and
// `tint` is the color of the gas's light. `nearness` is 1 when the picture is near enough to show
// single atoms, and 0 when it's far off.
pub data Shot { camera: Camera2d, pixel: F32, nearness: F32, tint: Rgb }

// How much of the wall the picture's shorter side shows.
pub fn Shot.span(self) -> F32 { min(@camera.size.x, @camera.size.y) }

// How much of a pixel a shape covers, given the distance to its edge, which is negative inside.
pub fn Shot.coverage(self, distance: F32) -> F32 {
  smoothstep(@pixel * 0.8, -@pixel * 0.8, distance)
}

// A bell curve that's 1 at the middle.
pub fn bell(distance: F32, width: F32) -> F32 { exp(-distance * distance / (width * width)) }

pub fn distance_to_segment(point: Vec2, from: Vec2, to: Vec2) -> F32 {
  along = saturate((point - from).dot(to - from) / max((to - from).length_squared(), 1e-9))
  (point - from.mix(to, along)).length()
}

// A plus or a minus, in the color of that charge. `arm` is half of its width.
pub fn charge_mark(offset: Vec2, charge: F32, arm: F32, shot: Shot) -> Rgb {
  if charge > 0 { return ion_color * plus(offset, arm, shot) }
  electron_color * minus(offset, arm, shot)
}

fn minus(offset: Vec2, arm: F32, shot: Shot) -> F32 {
  shot.coverage(max(offset.x.abs() - arm, offset.y.abs() - arm * 0.24))
}

pub fn plus(offset: Vec2, arm: F32, shot: Shot) -> F32 {
  max(minus(offset, arm, shot), minus(offset.perpendicular(), arm, shot))
}

// Bright light washes out toward white, as it does on film.
pub fn develop(light: Rgb) -> Rgb { light.map(amount => 1 - exp(-amount)) }
