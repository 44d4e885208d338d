// Bending glass along a line that someone has drawn.
import shading { Vec2 }
import ./corners { Turn }
import ./line { Line }
import ./tube { Allowance, Joint, Tube }

// The glass steers toward the part of the line that's this far ahead. That's more than its tightest
// bend, so it can't be caught circling a point that it never reaches.
const look_ahead = tube.tightest_bend + 2

const most_curvature = 1 / F32(tube.tightest_bend)

// The tube that follows a line as closely as glass can, or none if the line is too short. A line
// that's too long is cut off where the `allowance` of glass runs out.
pub fn bend(points: [Vec2], allowance: Allowance = tube.longest) -> Tube? {
  claim if result is some(bent) {
    every joint in bent.joints { not is_kinked(joint) }
  }

  claim if result is some(bent) { bent.length() <= allowance }

  start = try points.first()
  first_goal = try points.first_where(point => (point - start).length() >= look_ahead)
  forward = (first_goal - start).normalize_or_zero()
  var glass = Glass { tip: Joint { point: start, forward, curvature: 0 } }

  // Steering by what's ahead would make a corner lopsided, so the glass runs straight up to each
  // one, and takes the turn that's planned for it.
  line = Line(points)
  var reached: F32 = 0
  for turn in corners.turns(line) {
    glass.follow(line.between(reached, turn.from) + [turn.start + turn.forward * (look_ahead - 1)])
    glass.take_turn(turn)
    reached = turn.to
  }

  glass.follow(line.between(reached, line.length()))

  // The last stretch is left straight, to hold the electrode.
  for _ in 0..=look_ahead { glass.add_joint(0) }

  var joints = take glass.joints
  slice_count = min(joints.size - 1, allowance) / tube.slice_length
  joints.truncate(slice_count * tube.slice_length + 1)
  if joints.size > tube.shortest { Tube { joints } } else { none }
}

// The glass that's been bent so far, and the joint that comes next.
type Glass { joints: List<Joint> = [], tip: Joint }
  claim every joint in @joints { not is_kinked(joint) }

// Whether the tube's inner wall would fold over on itself.
spec fn is_kinked(joint: Joint) -> Bool { joint.curvature.abs() >= 1 / tube.outer_radius }

fn Glass.add_joint(edit self, curvature: F32) {
  @tip.curvature = curvature.clamp(-most_curvature, most_curvature)
  @joints.push(@tip)
  @tip = @tip.next()
}

fn Glass.follow(edit self, line: [Vec2]) {
  for goal in filled_in(line) {
    while (goal - @tip.point).length() >= look_ahead and @joints.size <= tube.longest {
      @add_joint(curvature_toward(@tip, goal))
    }
  }
}

fn Glass.take_turn(edit self, turn: Turn) {
  var along = turn.forward.dot(@tip.point - turn.start)
  while along < turn.length() and @joints.size <= tube.longest {
    along += 1
    wanted = turn.forward_at(along)
    @add_joint(@tip.forward.cross(wanted).atan2(@tip.forward.dot(wanted)))
  }
}

// The curvature of the arc from a joint to a goal, or the tightest if the goal is behind it.
fn curvature_toward(joint: Joint, goal: Vec2) -> F32 {
  offset = goal - joint.point
  sideways = joint.forward.cross(offset)
  if joint.forward.dot(offset) < 0 { return most_curvature.copysign(sideways) }
  2 * sideways / offset.length_squared()
}

// The same line, with its points at most 1 apart, since a quick hand leaves gaps.
fn filled_in(line: [Vec2]) -> List<Vec2> {
  var points = List<Vec2>()
  for index in 1..line.size {
    (from, to) = (line[index - 1], line[index])
    count = (to - from).length().ceil().to_int_clamped(0, tube.longest)
    for step in 1..=count { points.push(from.mix(to, F32(step) / F32(count))) }
  }

  points
}
