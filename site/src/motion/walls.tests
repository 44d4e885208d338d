import ../helpers/samples

test "each way out of the gas leads to its own surface" {
  shape = samples.straight(100)
  expect surface_at(shape, vec2(50, 8)) is none
  expect surface_at(shape, vec2(-0.1, 9)) == :cathode
  expect surface_at(shape, vec2(100.1, 0)) == :anode
  for patch in 0..patch_count(shape) {
    expect surface_at(shape, place_on(patch, 0.5) * vec2(1, 1.01)) == :glass(patch)
  }
}

test "glass keeps an electron when the gas is crowded, unless it's already negative" {
  expect not keeps_electron(0, 8, 9) and keeps_electron(0, 10, 9)
  expect keeps_electron(3, 8, 9) and not keeps_electron(-3, 10, 9)
}

test "a rebound puts an electron back in the gas, with all of its energy" {
  expect rebound(Electron { at: vec2(5, 8.3), heading: vec2(0.6, 0.8), energy: 7 })
    == Electron { at: vec2(5, 8), heading: vec2(0.6, -0.8), energy: 7 }
}

test "charge leaks over the glass until no patch is far from its neighbors" {
  var plasma = Plasma(:neon, 4), rng = random.new(1)
  to = each(1, 2)
  for _ in 0..9 { plasma.creep(0, to) }
  for _ in 0..30 { leak(edit plasma, edit rng, 1) }
  expect plasma.glass.all(charge => charge.abs() <= 1)
}
