// The soft glow that many lit atoms add up to, as an eye would see it.
import gpu
import graphics { RenderPass, Texture }
import shading { Vec2, exp, rgb, transparent, vec2 }
import ../rules/plasma { Glow }
import ../tube/tube

// The tube is ruled into square cells of this size, in columns from the cathode.
const cell_size = 2
const rows = 2 * tube.radius / cell_size
const most_columns = tube.longest / cell_size

// The eye adds up light over about this many seconds.
const persistence: F32 = 0.7

// The mean number of glows in a cell of a neon tube at the usual settings, which counts as 1.
const usual_glows: F32 = 0.13

// `exposure` is how far the eye has opened. It keeps the bands visible in a dim tube or a dazzling
// one.
pub type Haze { cells: List<F32>, exposure: F32 = 1 }

pub fn Haze.new(length: Size) -> Haze {
  Haze { cells: List.filled(length / cell_size * rows, F32(0)) }
}

pub fn Haze.step(edit self, glows: [Glow], seconds: F32) {
  share = seconds / persistence
  for edit cell in @cells { cell *= 1 - share }
  for glow in glows {
    column = (glow.at.x / cell_size).to_int_clamped(0, @cells.size / rows - 1)
    row = ((glow.at.y + tube.radius) / cell_size).to_int_clamped(0, rows - 1)
    @cells[column * rows + row] += share / usual_glows
  }

  @exposure = 1.6 / (0.7 + @cells.sum() / F32(@cells.size))
}

pub fn Haze.mean_of(self, slice: Size) -> F32 {
  count = tube.slice_length / cell_size * rows
  @cells[slice * count..(slice + 1) * count].sum() / F32(count) * @exposure
}

// ## On the GPU

// `sharp` is the light that's made at a place, and `spread` is what reaches it from nearby.
pub data Brightness { sharp: F32, spread: F32 }

// It has room for a whole sign's tubes, end to end.
pub fn new_texture() -> Texture {
  sampler = graphics.Sampler { repeats: false, mipmaps: false }
  graphics.create_texture_by_drawing(
    most_columns,
    rows,
    transparent,
    (edit _) => {},
    sampler: sampler,
  )
}

pub fn paint(hazes: [Haze], texture: Texture) {
  texture.redraw(transparent, (edit pass) => {
    var first_column = 0
    for haze in hazes {
      haze.paint(edit pass, first_column)
      first_column += haze.cells.size / rows
    }
  })
}

fn Haze.paint(self, edit pass: RenderPass, first_column: Size) {
  cells = gpu.Buffer.of(@cells)
  last_column = @cells.size / rows - 1
  pass.set_scissor(first_column, 0, last_column + 1, rows)
  pass.fill(pixel => {
    var light = Vec2.zero(), weights = Vec2.zero()
    for offset in -12..=12 {
      column = (pixel.column() - first_column + offset).clamp(0, last_column)
      for row in 0..rows {
        (along, across) = (F32(offset), F32(row) + 0.5 - pixel.y)
        weight = vec2(exp(-along * along / 4 - across * across / 3), exp(-along * along / 50))
        light += weight * cells.items()[column * rows + row]
        weights += weight
      }
    }

    rgb(light.x / weights.x, light.y / weights.y, 0) * @exposure
  })
}

// `start` is the length of all the tubes before this one. A place is kept to the tube's own cells,
// so that its electrodes aren't lit by its neighbors in the texture.
pub fn brightness_at(texture: Texture, start: F32, length: F32, place: Vec2) -> Brightness {
  along = start + min(max(place.x, cell_size / 2), length - cell_size / 2)
  texel = texture.sample(vec2(along / tube.longest, place.y / (2 * tube.radius) + 0.5))
  Brightness { sharp: texel.r, spread: texel.g }
}
