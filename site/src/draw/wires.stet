// The links between the tubes, and the two wires that hang down to a transformer that's out of
// sight. The beads on each one move a notch for every electron that passes through it.
import gpu
import graphics { RenderPass }
import shading { Quad, Rgba, Vec2, direction, fract, rgb, saturate, vec2 }
import ../motion/circuit { Circuit }
import ../tube/tube { Tube, electrode_length }
import ./look { Shot, bell, electron_color }

const thickness: F32 = 1.5
const bead_spacing: F32 = 7
const notches_per_bead = 20
const pieces_per_wire = 48

// `start` is how far `from` is past a bead.
data Piece { from: Vec2, to: Vec2, start: F32 }

pub fn draw(edit pass: RenderPass, shot: Shot, circuit: Circuit) {
  pass.draw_quads(
    gpu.Buffer.of(all_wires(circuit).flat_map(wire => wire)),
    :alpha,
    piece => Quad.stroke(piece.from, piece.to, thickness + shot.pixel),
    (pixel, piece) => piece.color_at(pixel.position_2d(), shot),
  )
}

// The wire that leads to each cathode, and then the last anode's.
fn all_wires(circuit: Circuit) -> List<List<Piece>> {
  tubes = circuit.discharges
  var wires = List<List<Piece>>()
  for index, discharge in tubes {
    cathode = cathode_of(discharge.tube)
    points = if index == 0 { path(cathode) } else { link(cathode, anode_of(tubes[index - 1].tube)) }
    wires.push(pieces(points, circuit.inflow(index)))
  }

  last = tubes.size - 1
  wires + [pieces(path(anode_of(tubes[last].tube)), -circuit.outflow(last))]
}

// Where a wire leaves a tube, and the way that it heads.
data Terminal { point: Vec2, outward: Vec2 }

fn terminal(end: Vec2, outward: Vec2) -> Terminal {
  Terminal { point: end + outward * (electrode_length + 6), outward }
}

fn cathode_of(shape: Tube) -> Terminal { terminal(shape.joints[0].point, -shape.joints[0].forward) }

fn anode_of(shape: Tube) -> Terminal {
  end = shape.joints[shape.length()]
  terminal(end.point, end.forward)
}

// A link leaves each tube in line with it, and is a cubic curve between them.
fn link(from: Terminal, to: Terminal) -> List<Vec2> {
  slack = 30 + (to.point - from.point).length() / 4
  (near, far) = (from.point + from.outward * slack, to.point + to.outward * slack)
  List.filled_by(pieces_per_wire + 1, index => {
    part = F32(index) / pieces_per_wire
    middle = near.mix(far, part)
    from.point
      .mix(near, part)
      .mix(middle, part)
      .mix(middle.mix(far.mix(to.point, part), part), part)
  })
}

// A wire to the transformer leaves its tube in line with it, and sags until it hangs straight down.
fn path(from: Terminal) -> List<Vec2> {
  var point = from.point, heading = from.outward
  var points = List<Vec2>()
  for _ in 0..pieces_per_wire {
    points.push(point)
    point += heading * 4
    heading = heading.rotate(direction((heading.x.atan2(heading.y) * 0.15).clamp(-0.2, 0.2)))
  }

  points + [point + heading * 2000]
}

// `inflow` is the number of electrons that have gone through the wire toward the tube.
fn pieces(points: [Vec2], inflow: Int) -> List<Piece> {
  var start = F32(inflow.floor_mod(notches_per_bead)) / notches_per_bead * bead_spacing
  var all = List<Piece>()
  for index in 1..points.size {
    all.push(Piece { from: points[index - 1], to: points[index], start })
    start += (points[index] - points[index - 1]).length()
  }

  all
}

fn Piece.color_at(self, point: Vec2, shot: Shot) -> Rgba {
  from_axis = look.distance_to_segment(point, @from, @to)
  forward = (@to - @from).normalize_or_zero()
  (along, across) = (@start + forward.dot(point - @from), forward.cross(point - @from))
  from_bead = vec2((fract(along / bead_spacing) - 0.5) * bead_spacing, across).length()

  rubber = rgb(0.016, 0.017, 0.026) * (0.15 + saturate(1 - (across / thickness).powi(2)))
  bead =
    electron_color * (bell(from_bead, 0.4) * (0.25 + shot.nearness) * saturate(1.5 - shot.pixel))
  (rubber + bead).with_alpha(shot.coverage(from_axis - thickness))
}
