// The tube itself: its glass, the glow inside it, and the electrode at each end.
import gpu
import graphics { RenderPass }
import shading {
  Rgb, Rgba, Vec2, abs, mix, noise, rgb, saturate, sin, smoothstep, sqrt, tanh, vec2,
}
import ../tube/tube { Joint, Tube, electrode_length, outer_radius }
import ./haze { Brightness }
import ./look { Shot, bell }

const sheen = rgb(0.5, 0.68, 1)
const outline_color = rgb(2, 1.7, 0.25)
const toward_street_lamp = vec2(-0.5, -0.87)

// What's blended between the corners of the strip that the tube is drawn on.
data Corner { place: Vec2, sideways: Vec2 }

// A tube is sealed with its electrodes only when it's finished.
pub type Ends = open | sealed

// The wall shows through a sign's first tube. A later one hides what's behind it, so that two
// gases' colors don't mix where they cross.
pub table Backing | from_afar: F32 | from_close: F32 {
  clear           | 0.45           | 0.8
  dark            | 1              | 1
}

pub inline fn draw(
  edit pass: RenderPass,
  shot: Shot,
  shape: Tube,
  ends: Ends,
  backing: Backing,
  brightness_at: pure fn(Vec2) -> Brightness,
) {
  joints = gpu.Buffer.of(shape.joints)
  length = F32(shape.length())
  overhang: F32 = if ends == :sealed { electrode_length + outer_radius + 2 } else { 0 }
  opacity = mix(backing.from_afar, backing.from_close, shot.nearness)
  pass.draw(
    :triangle_strip,
    2 * (shape.joints.size + 2),
    1,
    :premultiplied,
    (number, _) => {
      (point, corner) = strip_corner(joints.items(), number, overhang, tube.tightest_bend)
      (shot.camera.project(point), corner)
    },
    (_, corner, _) => color_at(corner, shot, length, opacity, brightness_at(corner.place)),
  )
}

// A line all round a tube, a little way off its glass.
pub fn outline(edit pass: RenderPass, shot: Shot, shape: Tube) {
  joints = gpu.Buffer.of(shape.joints)
  length = F32(shape.length())
  half_width = shot.camera.size.y * 0.003
  radius = outer_radius + 4 * half_width
  reach = radius + half_width + shot.pixel
  pass.draw(
    :triangle_strip,
    2 * (shape.joints.size + 2),
    1,
    :alpha,
    (number, _) => {
      (point, corner) = strip_corner(joints.items(), number, electrode_length + reach, reach)
      (shot.camera.project(point), corner.place)
    },
    (_, place, _) => {
      off_line = abs(distance_from_axis(place, length) - radius)
      outline_color.with_alpha(shot.coverage(off_line - half_width))
    },
  )
}

// The axis ends in each electrode, so the glass is round there.
fn distance_from_axis(place: Vec2, length: F32) -> F32 {
  vec2(max(max(-place.x, place.x - length) - electrode_length, 0), place.y).length()
}

// There's a pair of corners at each joint, `reach` to each side, and one more pair that overhangs
// each end.
fn strip_corner(joints: [Joint], number: Size, overhang: F32, reach: F32) -> (Vec2, Corner) {
  pair = F32(number / 2) - 1
  on_tube = pair.clamp(0, F32(joints.size - 1))
  place = vec2(on_tube + (pair - on_tube) * overhang, (F32(number % 2) * 2 - 1) * reach)
  index = on_tube.to_int_clamped(0, joints.size - 2)
  point = tube.between(joints[index], joints[index + 1], place.x - F32(index), place.y)
  (point, Corner { place, sideways: joints[index].forward.perpendicular() })
}

fn color_at(corner: Corner, shot: Shot, length: F32, opacity: F32, brightness: Brightness) -> Rgba {
  place = corner.place
  past_end = max(-place.x, place.x - length)
  from_axis = distance_from_axis(place, length)

  in_gas = shot.coverage(max(from_axis - tube.radius, past_end))
  in_tube = shot.coverage(from_axis - outer_radius)
  facing_lamp = corner.sideways.dot(toward_street_lamp) * place.y / outer_radius
  light = shot.tint * (gas_light(brightness, from_axis, shot) * in_gas)
    + glass_light(brightness, from_axis, facing_lamp, shot) * in_tube

  in_metal = shot.coverage(max(from_axis - tube.radius + 0.7, -past_end))
  metal = electrode_color(past_end, place.y, facing_lamp, shot.tint * brightness.spread)
    + polarity_mark(vec2(past_end - 11, place.y), place.x > 0, shot)
  (light + metal * in_metal).with_alpha(max(in_metal, in_tube * opacity))
}

// From afar the tube is a solid rod of light. From close up it's a thin mist among the atoms.
fn gas_light(brightness: Brightness, from_axis: F32, shot: Shot) -> F32 {
  depth = saturate(1 - (from_axis / tube.radius).powi(2))
  from_afar =
    brightness.sharp * (2.2 + depth * 2.2) + brightness.spread * (0.15 + depth * depth * 0.5)
  mist =
    tanh(brightness.sharp * sqrt(max(brightness.sharp, 0)) * 0.2) * 1.4 + brightness.spread * 0.008
  from_close = mist * (0.55 + sqrt(depth) * 0.3) * smoothstep(-10, 60, shot.span())
  mix(from_afar, from_close, sqrt(shot.nearness))
}

// The glass catches the gas's light in its thickness, and a street lamp's on its surfaces.
fn glass_light(brightness: Brightness, from_axis: F32, facing_lamp: F32, shot: Shot) -> Rgb {
  in_wall = shot.coverage(tube.radius - from_axis)
  line_width = max(0.1, shot.pixel)
  surfaces = (
    bell(from_axis - tube.radius, line_width) * 0.5
      + bell(from_axis - outer_radius + 0.1, line_width)
  ) * sqrt(0.1 / line_width)
  thickness = in_wall * (0.25 + smoothstep(tube.radius, outer_radius, from_axis).powi(3) * 0.75)
  highlight = bell(from_axis - 6.6, 0.55) * smoothstep(0.15, 0.7, facing_lamp)

  caught = brightness.spread * 0.6 + brightness.sharp * 0.4
  reflected = (surfaces * 0.3 + thickness * 0.06) * (0.75 + facing_lamp * 0.55) + highlight * 0.035
  shot.tint * (caught * (thickness * mix(0.6, 0.13, shot.nearness) + surfaces * 0.4))
    + sheen * reflected
}

// A ribbed metal shell, whose face is lit by the gas.
fn electrode_color(past_end: F32, across: F32, facing_lamp: F32, gas_light: Rgb) -> Rgb {
  roundness = saturate(1 - (across / tube.radius).powi(2))
  ribs = 1 - smoothstep(0.9, 1, sin(past_end * 1.1 - 1)) * 0.6
  brushed = 0.85 + noise(vec2(past_end * 9, across * 0.3)) * 0.3
  shine =
    roundness * 0.07 + bell(facing_lamp - 0.25, 0.16) * 0.1 + bell(abs(across) - 1, 2.2) * 0.08
  (sheen * shine + gas_light * (roundness * bell(past_end, 4) * 0.3)) * (ribs * brushed)
}

fn polarity_mark(offset: Vec2, is_anode: Bool, shot: Shot) -> Rgb {
  look.charge_mark(offset, if is_anode { 1 } else { -1 }, 2, shot) * 0.7
}
