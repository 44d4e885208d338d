test "every ready-made sign is bent to the end of its outline" {
  sign = each(Sign.all)
  last_corner = parse_corner(outline(sign).words().list().last() else "") else never
  expect (sign.tube().joints[sign.tube().length()].point - last_corner).length() < 6
}

test "a rounded corner stays inside the sharp one" {
  line = rounded([vec2(0, 0), vec2(100, 0), vec2(100, 100)], 20)
  expect [line[1], line[9], line[17]] == [vec2(80, 0), vec2(95, 5), vec2(100, 20)]
}
