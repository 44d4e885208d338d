// The magnet on the pointer, and marks that show how far its field reaches.
import gpu
import graphics { RenderPass }
import shading { Quad, Rgba, Vec2, rgb, round, saturate, smoothstep, vec2 }
import ../motion/magnet { Magnet }
import ./look { Shot, bell }

const north_paint = rgb(1.5, 0.04, 0.05)
const south_paint = rgb(0.04, 0.22, 1.7)
const steel = rgb(1.1, 1.2, 1.35)

pub fn draw(edit pass: RenderPass, shot: Shot, magnet: Magnet) {
  // The magnet is the same size on the screen at any magnification.
  size = shot.span() * 0.022
  magnets = gpu.Buffer.of([magnet])
  pass.draw_quads(
    magnets,
    :alpha,
    held => Quad.square(held.point, held.reach),
    (pixel, held) => { field_mark(held, pixel.position_2d(), size * 2.6, shot) },
  )

  pass.draw_quads(
    magnets,
    :premultiplied,
    held => Quad.square(held.point, size * 2.6),
    (pixel, held) => {
      horseshoe(held, (pixel.position_2d() - held.point) / size, size, shot)
    },
  )
}

// As in a textbook, a cross is a field that runs into the wall, and a dot is one that runs out.
fn field_mark(magnet: Magnet, point: Vec2, spacing: F32, shot: Shot) -> Rgba {
  from_magnet = point - magnet.point
  offset = from_magnet - (from_magnet / spacing).map(round) * spacing
  mark = if magnet.pole == :north {
    max((offset.x.abs() - offset.y.abs()).abs() - spacing * 0.018, offset.length() - spacing * 0.09)
  } else {
    offset.length() - spacing * 0.04
  }

  steel.with_alpha(shot.coverage(mark) * magnet.strength_at(point) * 0.16)
}

// `at` is measured from the magnet's middle, in units of its bend's radius.
fn horseshoe(magnet: Magnet, at: Vec2, size: F32, shot: Shot) -> Rgba {
  off_middle = vec2(at.x, min(at.y, 0)).length() - 1
  outside = max(off_middle.abs() - 0.4, at.y - 1.5)
  paint = if magnet.pole == :north { north_paint } else { south_paint }
  color = paint.mix(steel, shot.coverage((0.9 - at.y) * size))
  shaded = color * (0.35 + saturate(1 - (off_middle / 0.4).powi(2)) * 0.65)
    + bell(off_middle - 0.14, 0.08) * 0.3

  coverage = shot.coverage(outside * size)
  shadow = smoothstep(0.9, -0.2, outside) * 0.85
  (shaded * coverage).with_alpha(max(coverage, shadow))
}
