test "trails grow and fade as the tube runs, and hardly change while it's paused" {
  expect stretch_after(0.02) == 0.02 and fade_after(0.02).is_near(0.766, 0.001)
  expect stretch_after(0) == 0 and fade_after(0) == 0.99
}

test "when a new tube sets the clock back, no trail runs backward or is left over" {
  seconds: F32 = each(-0.001, -12)
  expect stretch_after(seconds) == 0 and fade_after(seconds) == 0
}
