// The brick wall behind the sign, and the light that the sign throws on it.
import gpu
import graphics { RenderPass, Texture }
import shading {
  Camera2d, Quad, Rgb, Vec2, black, floor, fract, mix, noise, rgb, smoothstep, transparent, vec2,
}
import ../tube/layout { Layout }
import ./haze { Haze }
import ./look { Shot, bell }

const brick_size = vec2(74, 30)
const night = rgb(0.03, 0.036, 0.075)

// No light from a tube goes farther than this, and its halo ends sooner.
const reach: F32 = 170
const halo_reach: F32 = 50

data Lamp { point: Vec2, light: Rgb }

// The light that's `thrown` on a point of the wall, and the `halo` there around the tubes.
pub data Light { thrown: Rgb, halo: Rgb = black }

pub type LightMap { thrown: Texture, halo: Texture }

pub fn LightMap.new() -> LightMap { LightMap { thrown: new_layer(), halo: new_layer() } }

fn new_layer() -> Texture {
  sampler = graphics.Sampler { repeats: false, mipmaps: false }
  graphics.create_texture_by_drawing(160, 160, transparent, (edit _) => {}, sampler: sampler)
}

// The part of the wall that the light map covers.
pub fn lit_area(sign: Layout) -> Camera2d { sign.bounds(margin: reach) }

pub fn LightMap.paint(self, sign: Layout, hazes: [Haze]) {
  var all = List<Lamp>()
  for index, part in sign.parts {
    for slice in 0..part.shape.slice_count() {
      light = look.glow_color(part.gas) * hazes[index].mean_of(slice)
      all.push(Lamp { point: part.shape.middle_of(slice), light })
    }
  }

  (lamps, area) = (gpu.Buffer.of(all), lit_area(sign))
  shine(@halo, area, lamps, halo_reach, distance => bell(distance, 15) * 0.15)
  shine(@thrown, area, lamps, reach, distance => {
    smoothstep(reach, 0, distance) * 30 / (distance * distance + 700)
  })
}

// `share` is how much of a lamp's light there is at a distance from it.
inline fn shine(
  layer: Texture,
  area: Camera2d,
  lamps: gpu.Buffer<Lamp>,
  radius: F32,
  share: pure fn(F32) -> F32,
) {
  layer.redraw(transparent, (edit pass) => {
    pass.camera = area
    pass.draw_quads(
      lamps,
      :sum,
      lamp => Quad.square(lamp.point, radius),
      (pixel, lamp) => (lamp.light * share((pixel.position_2d() - lamp.point).length())).opaque(),
    )
  })
}

// `uv` runs from (0, 0) to (1, 1) across the lit area.
pub fn LightMap.sample(self, uv: Vec2) -> Light {
  Light { thrown: @thrown.sample(uv).rgb(), halo: @halo.sample(uv).rgb() }
}

pub inline fn draw(edit pass: RenderPass, shot: Shot, light_at: pure fn(Vec2) -> Light) {
  pass.fill(pixel => {
    point = pixel.position_2d()
    light = light_at(point)

    // From close up the wall is dim and out of focus, so that the gas stands out.
    near = shot.nearness
    lit = color_at(point, shot.pixel + near * 7) * (night + light.thrown * mix(1.1, 0.12, near))
    lit + light.halo * mix(0.22, 0.035, near)
  })
}

fn color_at(point: Vec2, blur: F32) -> Rgb {
  course = floor(point.y / brick_size.y)
  in_bricks = point / brick_size + vec2(course * 0.5, 0)
  to_edges = (vec2(0.5, 0.5) - (in_bricks.map(fract) - 0.5).abs()) * brick_size
  grain = (noise(point * 0.45) - 0.5) / (1 + blur * 0.5) + noise(point * 0.07) - 0.5
  on_brick = smoothstep(0.6, 2 + blur, min(to_edges.x, to_edges.y) + grain * 0.6)

  shade = 0.55 + noise(in_bricks.map(floor) * 7.3) * 0.7 + grain * 0.55
  rgb(0.05, 0.05, 0.055).mix(rgb(0.2, 0.15, 0.16) * shade, on_brick)
}
