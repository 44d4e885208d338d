// The two wires, which hang from the electrodes down to a transformer that's out of sight. The
// beads on each one move a notch for every electron that passes through it.
import gpu
import graphics { RenderPass }
import shading { Quad, Rgba, Vec2, direction, fract, rgb, saturate, vec2 }
import ../motion/discharge { Discharge }
import ../tube/tube { electrode_length }
import ./look { Shot, bell, electron_color }

const thickness: F32 = 1.5
const bead_spacing: F32 = 7
const notches_per_bead = 20
const pieces_per_wire = 48

// `start` is how far `from` is past a bead.
data Piece { from: Vec2, to: Vec2, start: F32 }

pub fn draw(edit pass: RenderPass, shot: Shot, discharge: Discharge) {
  pass.draw_quads(
    gpu.Buffer.of(both_wires(discharge)),
    :alpha,
    piece => Quad.stroke(piece.from, piece.to, thickness + shot.pixel),
    (pixel, piece) => piece.color_at(pixel.position_2d(), shot),
  )
}

fn both_wires(discharge: Discharge) -> List<Piece> {
  (tube, plasma) = (discharge.tube, discharge.plasma)
  (cathode, anode) = (tube.joints[0], tube.joints[tube.length()])
  pieces(path(cathode.point, -cathode.forward), plasma.in_by_cathode)
    + pieces(path(anode.point, anode.forward), -plasma.out_by_anode)
}

// A wire leaves the end of the tube in line with it, and sags until it hangs straight down.
fn path(end: Vec2, outward: Vec2) -> List<Vec2> {
  var point = end + outward * (electrode_length + 6), heading = outward
  var points = List<Vec2>()
  for _ in 0..pieces_per_wire {
    points.push(point)
    point += heading * 4
    heading = heading.rotate(direction((heading.x.atan2(heading.y) * 0.15).clamp(-0.2, 0.2)))
  }

  points + [point + heading * 2000]
}

// `inflow` is the number of electrons that have gone through the wire toward the tube.
fn pieces(points: [Vec2], inflow: Int) -> List<Piece> {
  var start = F32(inflow.floor_mod(notches_per_bead)) / notches_per_bead * bead_spacing
  var all = List<Piece>()
  for index in 1..points.size {
    all.push(Piece { from: points[index - 1], to: points[index], start })
    start += (points[index] - points[index - 1]).length()
  }

  all
}

fn Piece.color_at(self, point: Vec2, shot: Shot) -> Rgba {
  from_axis = look.distance_to_segment(point, @from, @to)
  forward = (@to - @from).normalize_or_zero()
  (along, across) = (@start + forward.dot(point - @from), forward.cross(point - @from))
  from_bead = vec2((fract(along / bead_spacing) - 0.5) * bead_spacing, across).length()

  rubber = rgb(0.016, 0.017, 0.026) * (0.15 + saturate(1 - (across / thickness).powi(2)))
  bead =
    electron_color * (bell(from_bead, 0.4) * (0.25 + shot.nearness) * saturate(1.5 - shot.pixel))
  (rubber + bead).with_alpha(shot.coverage(from_axis - thickness))
}
