import ./tube { Tube }

// The corners and the glass of each of a sign's tubes.
fn tubes_of(sign: Sign) -> List<(List<Vec2>, Tube)> {
  parts = sign.layout(:neon).parts
  List.filled_by(parts.size, index => {
    pairs = sign.outlines(:neon)[index].0.words().list()
    (pairs.map(pair => parse_corner(pair) else never), parts[index].shape)
  })
}

test "the martini is three tubes of three gases, and any other sign takes the chosen gas" {
  sign = each(Sign.all)
  expected: List<Gas> = if sign == :martini { [:argon, :krypton, :neon] } else { [:helium] }
  expect sign.layout(:helium).parts.map(part => part.gas) == expected
}

test "every ready-made sign is bent to the end of its outline" {
  sign = each(Sign.all)
  for (corners, glass) in tubes_of(sign) {
    expect (glass.joints[glass.length()].point - corners[corners.size - 1]).length() < 6
  }
}

test "a rounded corner stays inside the sharp one" {
  line = rounded([vec2(0, 0), vec2(100, 0), vec2(100, 100)], 20)
  expect [line[1], line[9], line[17]] == [vec2(80, 0), vec2(95, 5), vec2(100, 20)]
}

fn distance_to(glass: Tube, point: Vec2) -> F32 {
  (glass.point_at(vec2(glass.along_nearest(point), 0)) - point).length()
}

test "every ready-made sign keeps as close to its outline as glass can bend" {
  sign = each(Sign.all)
  for (corners, glass) in tubes_of(sign) {
    for point in rounded(corners, sign.rounding) {
      expect distance_to(glass, point) < tube.tightest_bend
    }
  }
}

test "the two ends of the cocktail's rim match" {
  glass = tubes_of(:cocktail)[0].1
  for joint in glass.joints.filter(joint => joint.point.x > 80 and joint.point.y < 0) {
    expect distance_to(glass, joint.point * vec2(-1, 1)) < 2
  }
}
