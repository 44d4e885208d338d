test "a wire ends up hanging down, whichever way it starts" {
  points = path(Vec2.zero(), each(vec2(1, 0), vec2(-1, 0), vec2(0, 1), vec2(0, -1)))
  expect points[pieces_per_wire].y > 1800
}

test "the beads move toward the tube as electrons flow in, and away as they flow out" {
  line = [vec2(0, 0), vec2(0, 10), vec2(0, 30)]
  expect pieces(line, 5).map(piece => piece.start) == [1.75, 11.75]
  expect pieces(line, -5).map(piece => piece.start) == [5.25, 15.25]
}
