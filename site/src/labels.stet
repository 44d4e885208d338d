// Where the electrodes' labels go in the window.
import shading { Camera2d, Vec2, vec2 }
import ./stage { Box, Stage }
import ./tube/layout { Layout }
import ./tube/tube { Tube }

pub table Electrode | label: Str {
  cathode           | "Cathode"
  anode             | "Anode"
}

// `tube` is its tube's index in the sign.
pub data Label { tube: Size, electrode: Electrode, box: Box }

// These are in pixels. A label is a little below its electrode's middle, to spare the plus or the
// minus there.
const label_size = vec2(76, 24)
const drop = vec2(0, 40)

// An electrode isn't in view if it only shows through a gap that's less than twice this wide, such
// as the one between a panel and the window's edge.
const glimpse: F32 = 9

// A label for each electrode that can be seen, by the part of it that can. None is under a panel or
// another label.
pub fn labels(sign: Layout, camera: Camera2d, window: Stage) -> List<Label> {
  var found = List<Label>(), left_over = copy window
  for index, part in sign.parts {
    for electrode in Electrode.all {
      middle = middle_in_view(metal(part.shape, electrode), camera, window) else continue
      box = left_over.room_near(middle + drop, label_size) else continue
      left_over.panels.push(box)
      found.push(Label { tube: index, electrode, box })
    }
  }

  found
}

// The pixel in the middle of those points that can be seen, if any can.
fn middle_in_view(points: [Vec2], camera: Camera2d, window: Stage) -> Vec2? {
  pixels = points.map(point => (point - camera.top_left) / camera.size * window.size)
  seen =
    pixels.filter(pixel => window.is_clear(Box { low: pixel - glimpse, high: pixel + glimpse }))

  // They may show on both sides of a panel, with the mean of what's seen hidden between them.
  var mean = Vec2.zero()
  for pixel in seen { mean += pixel / F32(seen.size) }
  seen.min_by(pixel => (pixel - mean).length())
}

// Points all over an electrode, 1 apart. Its far end is round.
fn metal(shape: Tube, electrode: Electrode) -> List<Vec2> {
  var points = List<Vec2>()
  for step in 0..3 * tube.radius {
    past_end = F32(step)
    along = if electrode == :cathode { -past_end } else { F32(shape.length()) + past_end }
    for across in 1 - tube.radius..tube.radius {
      from_axis = vec2(max(past_end - tube.electrode_length, 0), F32(across)).length()
      if from_axis <= tube.radius - 1 { points.push(shape.point_at(vec2(along, F32(across)))) }
    }
  }

  points
}
