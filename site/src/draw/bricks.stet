// The brick wall behind the sign, and the light that the sign throws on it.
import gpu
import graphics { RenderPass, Texture }
import shading {
  Camera2d, Quad, Rgb, Vec2, floor, fract, mix, noise, rgb, rgba, smoothstep, transparent, vec2,
}
import ../tube/layout { Layout }
import ./haze { Haze }
import ./look { Shot, bell }

const brick_size = vec2(74, 30)
const night = rgb(0.03, 0.036, 0.075)

// No light from the tube goes farther than this.
const reach: F32 = 170

data Lamp { point: Vec2, power: F32 }

pub fn new_light_map() -> Texture {
  sampler = graphics.Sampler { repeats: false, mipmaps: false }
  graphics.create_texture_by_drawing(160, 160, transparent, (edit _) => {}, sampler: sampler)
}

// The part of the wall that the light map covers.
pub fn lit_area(sign: Layout) -> Camera2d { sign.bounds(margin: reach) }

// The map's red is the light that falls on the wall, and its green is the halo around the tube.
pub fn paint_light(light_map: Texture, sign: Layout, hazes: [Haze]) {
  var lamps = List<Lamp>()
  for index, part in sign.parts {
    for slice in 0..part.shape.slice_count() {
      lamps.push(Lamp { point: part.shape.middle_of(slice), power: hazes[index].mean_of(slice) })
    }
  }

  light_map.redraw(transparent, (edit pass) => {
    pass.camera = lit_area(sign)
    pass.draw_quads(
      gpu.Buffer.of(lamps),
      :sum,
      lamp => Quad.square(lamp.point, reach),
      (pixel, lamp) => {
        distance = (pixel.position_2d() - lamp.point).length()
        thrown = smoothstep(reach, 0, distance) * 30 / (distance * distance + 700)
        rgba(thrown, bell(distance, 15) * 0.15, 0, 0) * lamp.power
      },
    )
  })
}

// `light_at` gives the two kinds of light at a point, as the light map has them.
pub inline fn draw(edit pass: RenderPass, shot: Shot, light_at: pure fn(Vec2) -> Vec2) {
  pass.fill(pixel => {
    point = pixel.position_2d()
    light = light_at(point)

    // From close up the wall is dim and out of focus, so that the gas stands out.
    near = shot.nearness
    lit = color_at(point, shot.pixel + near * 7)
      * (night + shot.tint * (light.x * mix(1.1, 0.12, near)))
    lit + shot.tint * (light.y * mix(0.22, 0.035, near))
  })
}

fn color_at(point: Vec2, blur: F32) -> Rgb {
  course = floor(point.y / brick_size.y)
  in_bricks = point / brick_size + vec2(course * 0.5, 0)
  to_edges = (vec2(0.5, 0.5) - (in_bricks.map(fract) - 0.5).abs()) * brick_size
  grain = (noise(point * 0.45) - 0.5) / (1 + blur * 0.5) + noise(point * 0.07) - 0.5
  on_brick = smoothstep(0.6, 2 + blur, min(to_edges.x, to_edges.y) + grain * 0.6)

  shade = 0.55 + noise(in_bricks.map(floor) * 7.3) * 0.7 + grain * 0.55
  rgb(0.05, 0.05, 0.055).mix(rgb(0.2, 0.15, 0.16) * shade, on_brick)
}
