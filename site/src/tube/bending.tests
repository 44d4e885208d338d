import shading { vec2 }
import ./samples { bent }

fn are_near(a: Vec2, b: Vec2, tolerance: F32) -> Bool { (a - b).length() <= tolerance }

test "a straight line makes a straight tube" {
  glass = bent([vec2(10, 20), vec2(110, 20)])
  expect glass.length() == 100
  expect are_near(glass.point_at(vec2(30.5, 3)), vec2(40.5, 23), 0.001)
  expect glass.nearest_to(vec2(60, -40)) == 50
  expect glass.bounds().top_left == vec2(2, 12) and glass.bounds().size == vec2(116, 16)
  expect [-1.0, 3.9, 4.0, 100.0].map(along => glass.slice_at(F32(along))) == [0, 0, 1, 24]
}

test "a tube goes round a corner, and ends where the line does" {
  glass = bent([vec2(0, 0), vec2(100, 0), vec2(100, 100)])
  expect glass.joints.any(joint => are_near(joint.point, vec2(100, 0), 6))
  expect are_near(glass.joints[glass.length()].point, vec2(100, 100), tube.slice_length)
}

test "a dot or a short dash makes no tube" {
  expect bend([]) is none
  expect bend([vec2(5, 5), vec2(5, 5)]) is none
  expect bend([vec2(0, 0), vec2(60, 0)]) is none
}

test "the glass runs out on a very long line" {
  expect bent([vec2(0, 0), vec2(9000, 0), vec2(0, 50)]).length() == tube.longest
}

test "no scribble can kink or break the glass" (scribble: List<(i8, i8)>) {
  glass = bend(scribble.map(((x, y)) => vec2(F32(x), F32(y)))) else return
  for index in 1..glass.joints.size {
    (before, after) = (glass.joints[index - 1], glass.joints[index])
    expect (after.point - before.point).length().is_near(1, 0.001)
    expect are_near(before.forward, after.forward, 1.001 / F32(tube.tightest_bend))
  }
}
