// Bending glass along a line that someone has drawn.
import shading { Vec2 }
import ./tube { Joint, Tube }

// The glass steers toward the part of the line that's this far ahead. That's more than its tightest
// bend, so it can't be caught circling a point that it never reaches.
const look_ahead = tube.tightest_bend + 2

// The tube that follows a line as closely as glass can, or none if the line is too short. A line
// that's too long is cut off where the glass runs out.
pub fn bend(line: [Vec2]) -> Tube? {
  start = try line.first()
  first_goal = try line.first_where(point => (point - start).length() >= look_ahead)
  var tip = Joint { point: start, forward: (first_goal - start).normalize_or_zero(), curvature: 0 }
  var joints = List<Joint>()
  for goal in filled_in(line) {
    while (goal - tip.point).length() >= look_ahead and joints.size <= tube.longest {
      tip.curvature = curvature_toward(tip, goal)
      joints.push(tip)
      tip = tip.next()
    }
  }

  // The last stretch is left straight, to hold the electrode.
  for _ in 0..=look_ahead {
    joints.push(tip)
    tip = tip.next()
  }

  slice_count = min(joints.size - 1, tube.longest) / tube.slice_length
  joints.truncate(slice_count * tube.slice_length + 1)
  if joints.size > tube.shortest { Tube { joints } } else { none }
}

// The curvature of the arc from a joint to a goal, unless that's too tight for glass.
fn curvature_toward(joint: Joint, goal: Vec2) -> F32 {
  offset = goal - joint.point
  sideways = joint.forward.cross(offset)
  limit = 1 / F32(tube.tightest_bend)
  if joint.forward.dot(offset) < 0 { return limit.copysign(sideways) }
  (2 * sideways / offset.length_squared()).clamp(-limit, limit)
}

// The same line, with its points at most 1 apart, since a quick hand leaves gaps.
fn filled_in(line: [Vec2]) -> List<Vec2> {
  var points = List<Vec2>()
  for index in 1..line.size {
    (from, to) = (line[index - 1], line[index])
    count = (to - from).length().ceil().to_int_clamped(0, tube.longest)
    for step in 1..=count { points.push(from.mix(to, F32(step) / F32(count))) }
  }

  points
}
