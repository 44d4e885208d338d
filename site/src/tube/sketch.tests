import shading { vec2 }

test "a sketch becomes glass once it's long enough, and stops when the glass runs out" {
  var sketch = Sketch()
  for x in [0, 1, 30] { sketch.extend(vec2(F32(x), 0)) }
  expect sketch.line.size == 2 and sketch.glass is none and sketch.percent_left() == 100

  sketch.extend(vec2(600, 0))
  expect sketch.glass?.length() == 600 and sketch.percent_left() == 75

  for x in [3000, 4000] { sketch.extend(vec2(F32(x), 0)) }
  expect sketch.line.size == 4 and sketch.percent_left() == 0
}
