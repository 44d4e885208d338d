import shading { vec2 }
import ./tube/samples

fn run(edit world: World, steps: Int, dials: Dials = Dials {}, pace: Pace = :normal) {
  for _ in 0..steps { world.step(dials, pace) }
}

fn glowing_argon() -> World {
  var world = World(samples.straight(100), :argon)
  run(edit world, 300)
  world
}

test "the pace sets how fast the tube's clock runs" {
  (pace, seconds) = each((Pace.paused, 0.0), (Pace.slow, 0.18), (Pace.normal, 1.0))
  var world = World(samples.straight(100), :neon)
  run(edit world, 60, pace: pace)
  expect world.discharge.atoms.time.is_near(seconds, 0.0001)
}

test "a new tube or a new gas starts dark and uncharged, and keeps the other as it was" {
  var world = glowing_argon()
  expect world.haze != Haze(100) and world.discharge.plasma.in_by_cathode > 0

  (length, filling) = each((80, Gas.argon), (100, Gas.helium))
  if length == 80 { world.hang(samples.straight(80)) } else { world.refill(:helium) }
  expect world.discharge.tube.length() == length
  expect world.discharge.plasma == plasma.Plasma(filling, length / 2)
  expect world.haze == Haze(length)
}

test "the pointer is a magnet, except while a tube is being bent" {
  var world = World(samples.straight(100), :neon)
  expect world.magnet() is none
  world.pointer = vec2(0.5, 0.5)
  expect world.magnet()?.point == world.lens.center
  world.start_sketch()
  expect world.magnet() is none
}

test "when the anode takes the electron that's followed, the lens goes on with another" {
  var world = glowing_argon(), losses = 0
  world.magnify(:electron)
  var before = world.followed() else never
  for _ in 0..1200 {
    run(edit world, 1)
    after = world.followed() else panic("no electron is followed")
    if before.at.x > 99 and (after.at - before.at).length() > 1.5 { losses += 1 }
    before = after
  }

  expect losses > 0
}

test "a paused tube holds as much gas as the dial says, even if it has never run" {
  (pressure, least, most) = each((10, 740, 860), (20, 1600, 1600))
  var world = World(samples.straight(100), :neon)
  run(edit world, 1, dials: Dials { pressure }, pace: :paused)
  atoms = List.filled_by(1600, square => world.discharge.atoms.atom_in(square))
  expect least <= atoms.count(atom => atom is not none) <= most
  expect world.discharge.plasma.electrons.is_empty()
}
