// Finds the corners between a line's long straight parts, its legs, and plans an even turn for
// each. Both legs count alike, so it makes no difference which was drawn first.
import math { tau }
import shading { Vec2, cos, direction, saturate, sin }
import ./line { Line }
import ./tube

// A turn is a little wider than the tightest bend, which leaves the glass some room to steer. A
// corner that's drawn rounder than the widest turn is left as it's drawn.
const tightest_turn: F32 = tube.tightest_bend + 1
const widest_turn = 2 * tightest_turn

// A change of direction that's less than this many radians isn't a corner.
const least_angle: F32 = 0.2

// A hand may round off this much of each leg at a corner.
const tip_length = 16

// The rest of a straight leg strays no more than this far, or than this share of its length.
const most_wobble: F32 = 3
const most_bow: F32 = 0.025

// A long leg is at least the first of these. No turn needs more than half of the second.
const shortest_leg = 48
const ample_leg = 128

// How far inside the sharpest corners a turn stays, for each radian between the legs. It's
// enough for a plain arc in the point of a five-pointed star.
const deepest_cut: F32 = 50

// The glass leaves the first leg at `start`, and turns through `angle` radians toward `side`,
// which is 1 or -1. Where the legs are too close for that, it swerves outward before and after,
// which makes a bulb. This takes the place of the line between the distances `from` and `to`.
pub type Turn {
  pub readonly from: F32,
  pub readonly to: F32,
  pub readonly start: Vec2,
  pub readonly forward: Vec2,
  side: F32,
  radius: F32,
  angle: F32,
  swerve: F32,
}

pub fn Turn.length(self) -> F32 { (@angle + 4 * @swerve) * @radius }

// The way that the glass heads at a distance past the start.
pub fn Turn.forward_at(self, along: F32) -> Vec2 {
  swept = along.clamp(0, @length()) / @radius
  outward = min(swept, @swerve) + max(swept - @angle - 3 * @swerve, 0)
  @forward.rotate(direction(@side * (swept - 2 * outward)))
}

// The turns for a line's corners, in order.
pub fn turns(line: Line) -> List<Turn> {
  sharpness = line.distances.map(along => sharpness_at(line, along))
  var found = List<Turn>()
  for index, along in line.distances {
    if sharpness[index] < tip_length * sin(least_angle / 2) { continue }

    // A corner is the sharpest point of its tip, or the first of several that are as sharp.
    (first, end) = (line.count_up_to(along - tip_length), line.count_up_to(along + tip_length))
    if any other in first..end { (sharpness[other], index) > (sharpness[index], other) } {
      continue
    }

    found.push(turn_at(line, along) else continue)
  }

  found
}

// How far a point of the line stands out from those on each side of it.
fn sharpness_at(line: Line, along: F32) -> F32 {
  between = line.point_at(along - tip_length).mix(line.point_at(along + tip_length), 0.5)
  (line.point_at(along) - between).length()
}

// A straight part of the line, which runs through `point` and `away` from a corner.
data Leg { point: Vec2, away: Vec2, length: F32 }

// The long leg that comes after a corner if `way` is 1, or before it if that's -1.
fn leg_from(line: Line, corner: F32, way: F32) -> Leg? {
  var points = List<Vec2>(), length = 0
  for reach in tip_length..=ample_leg by 4 {
    points.push(line.point_at(corner + way * F32(reach)))
    if not is_straight(points, most_wobble) { break }
    if is_straight(points, F32(reach) * most_bow) { length = reach }
  }

  if length < shortest_leg { return none }

  // Both of its ends may be starting to curve, so its direction is taken from between them.
  far = F32(min(length - 8, 80))
  point = line.point_at(corner + way * min(far / 2, 2 * tip_length))
  away = try (line.point_at(corner + way * far) - point).normalize()
  Leg { point, away, length: F32(length) }
}

// Whether the points go steadily from the first to the last, which they don't past the line's end.
fn is_straight(points: [Vec2], tolerance: F32) -> Bool {
  last = points.size - 1
  every index in 1..last {
    (points[index] - points[0].mix(points[last], F32(index) / F32(last))).length() <= tolerance
  }
}

fn turn_at(line: Line, corner: F32) -> Turn? {
  (before, after) = (try leg_from(line, corner, -1), try leg_from(line, corner, 1))
  (tip, forward) = (line.point_at(corner), -before.away)
  side = F32(1).copysign(forward.cross(after.point + after.away * tip_length - before.point))

  // Legs that close in on each other turn through a little more than half a circle.
  angle = (side * forward.cross(after.away).atan2(forward.dot(after.away)) + 1).floor_mod(tau) - 1
  if not (least_angle <= angle <= tau / 2 + least_angle) { return none }

  // A tip that the hand has rounded is inside both legs, and the turn is no tighter than it.
  inside_before = side * forward.cross(tip - before.point)
  inside_after = side * after.away.cross(tip - after.point)
  inside = (inside_before + inside_after) / 2
  (opening, slope) = (cos(angle / 2), sin(angle / 2))
  radius = max(inside / (1 - opening), tightest_turn)
  if radius > widest_turn { return none }

  // The turn's center is on the line that halves the corner, `depth` behind the tip. Going deeper
  // gives it more `clearance` from the legs, but each leg has to keep half for its other end.
  var depth = radius + deepest_cut * max(tau / 2 - angle, 0)
  if opening > 0 { depth = min(depth, (radius - inside) / opening) }
  while depth >= 0 {
    clearance = inside + depth * opening
    swerve = saturate((radius + clearance) / (2 * radius)).acos()
    setback = depth * slope + 2 * radius * sin(swerve)
    if setback <= min(before.length, after.length) / 2 {
      off_center = (inside_after - inside_before) / 2 * opening / slope
      start = before.point + forward * (forward.dot(tip - before.point) + off_center - setback)
      (from, to) = (corner - setback - tip_length, corner + setback)
      return Turn { from, to, start, forward, side, radius, angle, swerve }
    }

    depth -= 1
  }

  none
}
