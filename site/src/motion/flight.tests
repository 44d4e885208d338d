import ../helpers/samples

const tick: F32 = 1.0 / 60.0
const straight = samples.straight(100)

test "an electron gains the volts that it falls through" {
  var electron = Electron { at: vec2(0, 0), heading: vec2(0, 1), energy: 0 }
  for _ in 0..60 { electron = fly(electron, straight, 0.5, tick) }
  expect electron.at.x.is_near(10, 0.01) and electron.heading == vec2(1, 0)
  expect gas.in_electronvolts(electron.energy).is_near(5, 0.01)
}

test "an electron that's thrown against the field turns back" {
  var electron = Electron { at: vec2(50, 0), heading: vec2(-1, 0), energy: 1_250_000 }
  for _ in 0..60 { electron = fly(electron, straight, 0.5, tick) }
  expect electron.at.x.is_near(50, 0.05) and electron.heading.x > 0
}

test "with no field, an electron flies straight across a bend and keeps its energy" {
  corner = samples.bent([vec2(0, 0), vec2(60, 0), vec2(60, 60)])
  var electron = Electron { at: vec2(30, 5), heading: vec2(1, 0), energy: 1_000_000 }
  while electron.at.y > -8 {
    electron = fly(electron, corner, 0, tick)
    expect corner.point_at(electron.at).y.is_near(5, 0.2)
  }

  expect electron.energy == 1_000_000
}

test "an ion drifts toward the cathode and the nearer wall" {
  ion = drift(Ion { at: vec2(20, -1) }, Conditions { push: 0.5 }, 0.6, 1)
  expect ion.at.x < 20 and ion.at.y < -1 and ion.age == 1
}
