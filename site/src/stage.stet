// The window, and the panels that lie over the picture in it. All of this is in pixels.
import shading { Camera2d, Vec2, mix, sqrt, vec2 }
import ./tube/layout { Layout }
import ./tube/tube

// The sign and its labels keep this far from the panels and the window's edges.
const margin: F32 = 8

pub data Box { low: Vec2, high: Vec2 }

pub data Stage { size: Vec2 = vec2(600, 600), panels: List<Box> = [] }

// The window's width over its height.
pub fn Stage.aspect(self) -> F32 { @size.x / @size.y }

// Whether a box is inside the window, and off every panel.
pub fn Stage.is_clear(self, box: Box) -> Bool {
  is_inside = 0 <= box.low.x and 0 <= box.low.y and box.high.x <= @size.x and box.high.y <= @size.y
  is_inside and not @panels.any(panel => {
    panel.low.x < box.high.x
      and box.low.x < panel.high.x
      and panel.low.y < box.high.y
      and box.low.y < panel.high.y
  })
}

// The clear box of a given size whose middle is nearest to a pixel. Each way, it's either in line
// with the pixel, or `gap` away from a panel or an edge of the window.
pub fn Stage.room_near(self, wanted: Vec2, size: Vec2, gap: F32 = margin) -> Box? {
  reach = size / 2 + gap
  stops = [wanted, reach, @size - reach]
    + @panels.flat_map(panel => [panel.low - reach, panel.high + reach])
  middles = stops.flat_map(column => stops.map(row => vec2(column.x, row.y)))
  clear = middles.filter(middle => @is_clear(Box {
    low: middle - reach + 0.5,
    high: middle + reach - 0.5,
  }))

  nearest = try clear.min_by(middle => (middle - wanted).length())
  Box { low: nearest - size / 2, high: nearest + size / 2 }
}

// Where to put a ring's middle so that the panels don't cover it. That's the window's middle if
// there's room there, or if there's none anywhere.
pub fn Stage.room_for_ring(self, radius: F32) -> Vec2 {
  (middle, size) = (@size / 2, vec2(radius, radius) * 2)
  if @panels.all(panel => panel.distance_to(middle) >= radius) { return middle }
  box = @room_near(middle, size) else @room_near(middle, size, gap: 1) else return middle
  box.low + radius
}

fn Box.distance_to(self, pixel: Vec2) -> F32 { (pixel.max(@low).min(@high) - pixel).length() }

// ## Fitting the sign

// How many heights in the window are tried for the sign at each size.
const rows = 128

// The camera that shows all of a sign as large as it can be, clear of the panels. It goes by the
// glass itself, so a sign can reach into the gaps between them. If the panels leave no room at all,
// the sign fills the window behind them. `spare` is a width of wall to keep clear around the glass,
// and `least_span` is the least of the wall that the window's shorter side may show.
pub fn Stage.fit(self, sign: Layout, spare: F32 = 0, least_span: F32? = none) -> Camera2d {
  (spine, radius) = (sign.spine(), tube.outer_radius + spare)
  bounds = tube.bounds_around(spine, radius)
  room = (@size - 2 * margin).max(vec2(1, 1)) / bounds.size
  var fits: F32 = 0, too_large = min(room.x, room.y)
  if least_span is some(span) { too_large = min(too_large, min(@size.x, @size.y) / span) }
  var best = (too_large, (@size - bounds.size * too_large) / 2)
  for _ in 0..10 {
    scale = (fits + too_large) / 2
    pixels = spine.map(point => (point - bounds.top_left) * scale)
    match @place(pixels, radius * scale + margin, bounds.size * scale) {
      some(corner) => (fits, best) = (scale, (scale, corner))
      none => too_large = scale
    }
  }

  (scale, corner) = best
  Camera2d { top_left: bounds.top_left - corner / scale, size: @size / scale }
}

// Where to put the top left corner of a sign, so that a disc around each of its pixels is clear. Of
// the places that will do, it's one in the middle.
fn Stage.place(self, pixels: [Vec2], radius: F32, size: Vec2) -> Vec2? {
  last = @size - size - margin
  var places = List<Vec2>()
  for row in 0..=rows {
    y = mix(margin, last.y, F32(row) / rows)
    blocked = @panels.flat_map(panel => panel.blocked_runs(pixels, radius, y))
    places.push(vec2(middle_of_widest_gap(blocked, margin, last.x) else continue, y))
  }

  places.get(places.size / 2)
}

// A stretch of the window's width.
data Run { from: F32, to: F32 }

// The x's at which a sign whose corner is at `y` would touch this box.
fn Box.blocked_runs(self, pixels: [Vec2], radius: F32, y: F32) -> List<Run> {
  var runs = List<Run>()
  for pixel in pixels {
    off = max(max(@low.y - pixel.y - y, pixel.y + y - @high.y), 0)
    if off >= radius { continue }
    reach = sqrt(radius * radius - off * off)
    run = Run { from: @low.x - reach - pixel.x, to: @high.x + reach - pixel.x }

    // Neighbors along the tube mostly block the same x's, so joining them leaves few to sort.
    if edit runs.last() is some(last) and run.from <= last.to and last.from <= run.to {
      last = Run { from: min(last.from, run.from), to: max(last.to, run.to) }
    } else {
      runs.push(run)
    }
  }

  runs
}

fn middle_of_widest_gap(blocked: [Run], first: F32, last: F32) -> F32? {
  var gaps = List<Run>(), from = first
  for run in blocked.sorted_by(run => run.from) + [Run { from: last, to: last }] {
    if from <= min(run.from, last) { gaps.push(Run { from, to: min(run.from, last) }) }
    from = max(from, run.to)
  }

  widest = try gaps.max_by(gap => gap.to - gap.from)
  (widest.from + widest.to) / 2
}
