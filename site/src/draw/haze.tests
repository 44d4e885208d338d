fn after_a_while(glows: [Glow]) -> Haze {
  var haze = Haze(40)
  for _ in 0..60 { haze.step(glows, 0.1) }
  haze
}

test "haze gathers in the slice where atoms glow, and fades when they stop" {
  var haze = after_a_while([Glow { at: vec2(13, 8) }])
  expect haze.mean_of(3) > 0.5 and haze.mean_of(2) == 0 and haze.mean_of(4) == 0
  for _ in 0..60 { haze.step([], 0.1) }
  expect haze.mean_of(3) < 0.001
}

test "the eye adapts, so fifty times the light looks brighter, but not fifty times as bright" {
  glow = Glow { at: vec2(13, 0) }
  (dim, dazzling) = (after_a_while([glow]), after_a_while(List.filled(50, glow)))
  expect 2 < dazzling.mean_of(3) / dim.mean_of(3) < 15
}
