import random
import shading { direction, vec2 }
import ../helpers/samples { bent }

fn are_near(a: Vec2, b: Vec2, tolerance: F32) -> Bool { (a - b).length() <= tolerance }

test "a straight line makes a straight tube" {
  glass = bent([vec2(10, 20), vec2(110, 20)])
  expect glass.length() == 100
  expect are_near(glass.point_at(vec2(30.5, 3)), vec2(40.5, 23), 0.001)
  expect glass.along_nearest(vec2(60, -40)) == 50
  bounds = samples.alone(glass).bounds()
  expect bounds.top_left == vec2(2, 12) and bounds.size == vec2(116, 16)
  expect [-1.0, 3.9, 4.0, 100.0].map(along => glass.slice_at(F32(along))) == [0, 0, 1, 24]
}

test "a tube goes round a corner, and ends where the line does" {
  glass = bent([vec2(0, 0), vec2(100, 0), vec2(100, 100)])
  expect glass.joints.any(joint => are_near(joint.point, vec2(100, 0), 6))
  expect are_near(glass.joints[glass.length()].point, vec2(100, 100), tube.slice_length)
}

test "a dot or a short dash makes no tube" {
  expect bend([]) is none
  expect bend([vec2(5, 5), vec2(5, 5)]) is none
  expect bend([vec2(0, 0), vec2(60, 0)]) is none
}

test "the glass runs out on a very long line" {
  expect bent([vec2(0, 0), vec2(9000, 0), vec2(0, 50)]).length() == tube.longest
}

test "with less glass, a line makes the start of the same tube, or none if that's too short" (
  scribble: List<(i8, i8)>,
  allowance: u8,
) {
  line = scribble.map(((x, y)) => vec2(F32(x), F32(y)))
  whole = bend(line) else return
  length = min(whole.length(), allowance - allowance % 4)
  expected = if length < 64 { none } else { some(Tube { joints: whole.joints[..length + 1] }) }
  expect bend(line, allowance: allowance) == expected
}

test "no scribble can kink or break the glass" (scribble: List<(i8, i8)>) {
  glass = bend(scribble.map(((x, y)) => vec2(F32(x), F32(y)))) else return
  for index in 1..glass.joints.size {
    (before, after) = (glass.joints[index - 1], glass.joints[index])
    expect (after.point - before.point).length().is_near(1, 0.001)
    expect are_near(before.forward, after.forward, 1.001 / F32(tube.tightest_bend))
  }
}

// ## Corners

const width = 2 * tube.radius
const eighth = F32(width) / 8

// The farthest that a tube's middle is from a path, leaving out two widths at each end.
fn strays_from(glass: Tube, path: [Vec2]) -> F32 {
  gaps = glass.joints[2 * width..=glass.length() - 2 * width].map(joint => {
    path.map(point => (point - joint.point).length()).min() else never
  })

  gaps.max() else never
}

fn middle(glass: Tube) -> List<Vec2> { glass.joints.map(joint => joint.point) }

// While a tube is bent in a window of 1000 by 640, its height shows 520 of the wall.
fn on_wall(pixels: [(Int, Int)]) -> List<Vec2> {
  pixels.map(((x, y)) => vec2(F32(x - 500), F32(y - 320)) * (520.0 / 640.0))
}

fn mirrored(points: [Vec2]) -> List<Vec2> { points.map(point => point * vec2(-1, 1)) }

test "each arm of an even V is the mirror image of the other" {
  glass = bent(on_wall([(350, 180), (500, 450), (650, 180)]))
  expect strays_from(glass, mirrored(middle(glass))) <= eighth
}

test "a star gives the same glass whichever way round it's drawn" {
  star = on_wall([(350, 450), (500, 60), (650, 450), (280, 210), (720, 210), (350, 450)])
  (forward, backward) = (bent(star), bent(star.reversed()))
  expect strays_from(forward, middle(backward)) <= eighth
  expect strays_from(backward, middle(forward)) <= eighth
}

// The same legs as a hand draws them, with a point every so often.
fn traced(corners: [Vec2], spacing: F32) -> List<Vec2> {
  var line: List<Vec2> = [corners[0]]
  for index in 1..corners.size {
    (from, to) = (corners[index - 1], corners[index])
    count = ((to - from).length() / spacing).ceil().to_int_clamped()
    for step in 1..=count { line.push(from.mix(to, F32(step) / F32(count))) }
  }

  line
}

test "a corner of any angle is its own mirror image, and stays by its legs" {
  set_time_limit(5m)
  (arm, spacing) = each((F32(64), F32(2)), (F32(100), F32(7)), (F32(200), F32(200)))
  for degrees in 0..180 by 3 {
    end = direction((90 - F32(degrees) / 2).to_radians()) * arm
    for line in [[end, Vec2.zero(), end * vec2(-1, 1)], [end * vec2(-1, 1), Vec2.zero(), end]] {
      glass = bent(traced(line, spacing))
      expect strays_from(glass, mirrored(middle(glass))) <= eighth
      expect strays_from(glass, traced(line, 1)) <= F32(width)
      expect middle(glass).any(point => point.length() <= F32(2 * width))
    }
  }
}

// Each leg is a heading, and how much longer it is than four widths.
type Legs = List<(u8, u8)> where 2 <= it.size <= 5

fn outline_of(legs: Legs) -> List<Vec2> {
  var corners: List<Vec2> = [Vec2.zero()]
  for index, (heading, extra) in legs {
    corners.push(corners[index] + direction(F32(heading) / 40) * (F32(4 * width) + F32(extra)))
  }

  corners
}

test "any long straight legs give the same glass, whichever way and however fast they're drawn" (
  legs: Legs,
  spacing: u8,
) {
  set_time_limit(5m)
  corners = outline_of(legs)
  (forward, backward) = (bent(traced(corners, F32(spacing) + 2)), bent(corners.reversed()))
  expect strays_from(forward, middle(backward)) <= eighth
  expect strays_from(backward, middle(forward)) <= eighth
}

test "a star's corners are even though the hand shakes by a pixel" (seed: u8) {
  set_time_limit(5m)
  var rng = random.new(Int(seed))
  star = on_wall([(350, 450), (500, 60), (650, 450), (280, 210), (720, 210), (350, 450)])
  var line = traced(star, 4)
  for edit point in line {
    (x, y) = rng.float32_pair()
    point += (vec2(x, y) - 0.5) * 1.6
  }

  expect strays_from(bent(line), middle(bent(line.reversed()))) <= eighth
}

// A saved line may be from when the glass only steered, and an even turn can take less glass.
fn is_long_enough_without_turns(line: [Vec2]) -> Bool {
  goal = line.first_where(point => (point - line[0]).length() >= look_ahead) else return false
  forward = (goal - line[0]).normalize_or_zero()
  var glass = Glass { tip: Joint { point: line[0], forward, curvature: 0 } }
  glass.follow(line)
  glass.joints.size + look_ahead >= tube.shortest
}

test "no line is too short for a tube just because its corner is rounded" {
  set_time_limit(5m)
  for degrees in 0..=180 by 4 {
    for first in 20..=80 by 4 {
      for second in 20..=80 by 4 {
        line = [
          vec2(F32(first), 0),
          Vec2.zero(),
          direction(F32(degrees).to_radians()) * F32(second),
        ]
        expect (bend(line) is not none) == is_long_enough_without_turns(line)
      }
    }
  }
}
