// What atoms, glows, ions and the charges on the glass look like.
import gpu
import graphics { RenderPass }
import shading { Quad, Rgb, Vec2, exp, rgb, saturate, sin, smoothstep, vec2 }
import ../motion/atoms
import ../motion/discharge { Discharge, glow_seconds }
import ./look { Shot, bell, ion_color }
import ./sprites { Sight, Sprite }

const atom_color = rgb(0.055, 0.06, 0.1)
const photon_speed: F32 = 26

pub fn draw(edit pass: RenderPass, shot: Shot, sight: Sight, discharge: Discharge) {
  (beads, marks) = (sight.atoms(discharge), sight.glass_charges(discharge))
  (ions, glows) = (sight.ions(discharge), sight.glows(discharge))
  add_light(edit pass, shot, beads, 0.45, (offset, _) => atom(offset, shot))
  add_light(
    edit pass,
    shot,
    marks,
    0.5,
    (offset, sign) => look.charge_mark(offset, sign, 0.22, shot),
  )
  add_light(edit pass, shot, ions, 2, (offset, age) => ion(offset, age, shot))
  add_light(edit pass, shot, glows, 3, (offset, age) => glow(offset, age, shot))
  pass.draw_quads(
    gpu.Buffer.of(glows),
    :add,
    sprite => photon_quad(sprite),
    (pixel, sprite) => {
      photon(pixel.uv * 2 - 1, sprite.level, shot).with_alpha(sprite.strength * shot.nearness)
    },
  )
}

// `light` is given a pixel's offset from the middle of its sprite, and the sprite's level.
pub inline fn add_light(
  edit pass: RenderPass,
  shot: Shot,
  sprites: [Sprite],
  radius: F32,
  light: pure fn(Vec2, F32) -> Rgb,
) {
  pass.draw_quads(
    gpu.Buffer.of(sprites),
    :add,
    sprite => Quad.square(sprite.point, radius),
    (pixel, sprite) => {
      light((pixel.uv * 2 - 1) * radius, sprite.level).with_alpha(sprite.strength * shot.nearness)
    },
  )
}

// A dim glass bead.
fn atom(offset: Vec2, shot: Shot) -> Rgb {
  rim = saturate(offset.length() / atoms.radius).powi(3)
  glint = bell((offset - vec2(-0.07, -0.1)).length(), 0.07)
  atom_color * (shot.coverage(offset.length() - atoms.radius) * (0.3 + rim * 0.8 + glint * 2))
}

// A bead that flares up and dies away.
fn glow(offset: Vec2, age: F32, shot: Shot) -> Rgb {
  distance = offset.length()
  flare = exp(-age * 3) * smoothstep(glow_seconds, glow_seconds / 3, age)
  core = bell(distance, atoms.radius) * 110 * flare + shot.coverage(distance - atoms.radius) * 9
  halo = bell(distance, 0.75) * 4 + exp(-distance) * smoothstep(3, 1.2, distance) * 1.2
  shot.tint * ((core + halo) * flare)
}

fn photon_quad(glow: Sprite) -> Quad {
  center = glow.point + glow.motion * (glow.level * photon_speed)
  Quad { center, across: glow.motion * 1.3, down: glow.motion.perpendicular() * 0.4 }
}

// A short packet of waves. `at` runs from -1 to 1 each way.
fn photon(at: Vec2, age: F32, shot: Shot) -> Rgb {
  envelope = bell(at.x, 0.48)
  wave = sin(at.x * 14 - age * 25) * envelope * 0.55
  fade = smoothstep(0, 0.08, age) * smoothstep(glow_seconds, 0.2, age)
  shot.tint * (bell(at.y - wave, 0.12 + shot.pixel * 1.6) * envelope * fade * 1.5)
}

// A ringed plus sign, which is born with a flash and a ripple.
fn ion(offset: Vec2, age: F32, shot: Shot) -> Rgb {
  distance = offset.length()
  ring = shot.coverage((distance - 0.3).abs() - 0.02) * 0.4
  body = max(ring, look.plus(offset, 0.17, shot)) * (0.5 + exp(-age * 2.5) * 3)
  ripple = bell(distance - 1.8 * (1 - exp(-age * 5)), 0.09) * exp(-age * 9) * 1.6
  flash = bell(distance, 0.5) * exp(-age * 9) * 7
  ion_color * (body + ripple + flash)
}
