import ./tube { Tube }

fn first_tube(sign: Sign) -> Tube { sign.layout(:neon).parts[0].shape }

test "every ready-made sign is bent to the end of its outline" {
  sign = each(Sign.all)
  last_corner = parse_corner(outline(sign).words().list().last() else "") else never
  expect (first_tube(sign).joints[first_tube(sign).length()].point - last_corner).length() < 6
}

test "a rounded corner stays inside the sharp one" {
  line = rounded([vec2(0, 0), vec2(100, 0), vec2(100, 100)], 20)
  expect [line[1], line[9], line[17]] == [vec2(80, 0), vec2(95, 5), vec2(100, 20)]
}

fn distance_to(glass: Tube, point: Vec2) -> F32 {
  (glass.point_at(vec2(glass.nearest_to(point), 0)) - point).length()
}

test "every ready-made sign keeps as close to its outline as glass can bend" {
  sign = each(Sign.all)
  corners = outline(sign).words().list().map(pair => parse_corner(pair) else never)
  glass = first_tube(sign)
  for point in rounded(corners, sign.rounding) {
    expect distance_to(glass, point) < tube.tightest_bend
  }
}

test "the two ends of the cocktail's rim match" {
  glass = first_tube(:cocktail)
  for joint in glass.joints.filter(joint => joint.point.x > 80 and joint.point.y < 0) {
    expect distance_to(glass, joint.point * vec2(-1, 1)) < 2
  }
}
