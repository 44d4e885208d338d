import shading { vec2 }

test "a sketch becomes glass once it's long enough, and stops when the glass runs out" {
  var sketch = Sketch()
  for x in [0, 1, 30] { sketch.extend(vec2(F32(x), 0)) }
  expect sketch.line.size == 2 and sketch.glass is none and sketch.percent_left() == 100

  sketch.extend(vec2(600, 0))
  expect sketch.glass?.length() == 600 and sketch.percent_left() == 75

  for x in [3000, 4000] { sketch.extend(vec2(F32(x), 0)) }
  expect sketch.line.size == 4 and sketch.percent_left() == 0
}

test "an added tube is cut off where the sign's glass runs out" {
  var sketch = Sketch(purpose: :addition, allowance: 896)
  expect sketch.percent_left() == 38
  for x in [0, 1000, 2000] { sketch.extend(vec2(F32(x), 0)) }
  expect sketch.glass?.length() == 896 and sketch.line.size == 2 and sketch.percent_left() == 0

  sketch.wipe()
  expect sketch.glass is none and sketch.percent_left() == 38
}
