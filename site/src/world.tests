import ./helpers/geometry { glass_radius }
import ./helpers/samples { alone }
import ./helpers/worlds { Scribble, hairpin, run, sketch_line }
import ./tube/bending
import ./tube/signs { Sign }

fn glowing_argon() -> World {
  var world = World(alone(samples.straight(100), gas: :argon))
  run(edit world, 300)
  world
}

test "the pace sets how fast the tube's clock runs" {
  (pace, seconds) = each((Pace.paused, 0.0), (Pace.slow, 0.18), (Pace.normal, 1.0))
  var world = World(alone(samples.straight(100)))
  run(edit world, 60, pace: pace)
  expect world.discharge().atoms.time.is_near(seconds, 0.0001)
}

test "a new tube or a new gas starts dark and uncharged, and keeps the other as it was" {
  var world = glowing_argon()
  expect world.hazes != [Haze(100)] and world.discharge().plasma.in_by_cathode > 0

  (length, filling) = each((80, Gas.argon), (100, Gas.helium))
  if length == 80 {
    world.hang(alone(samples.straight(80), gas: :argon))
  } else {
    world.refill(:helium)
  }

  expect world.discharge().tube.length() == length
  expect world.discharge().plasma == plasma.Plasma(filling, length / 2)
  expect world.hazes == [Haze(length)]
}

test "refilling one tube starts them all from zero, and the others keep their gases" {
  var world = World(samples.rows([(100, :neon), (80, :argon)]))
  run(edit world, 300)
  expect world.hazes[0] != Haze(100) and world.hazes[1] != Haze(80)
  world.refill(:helium)
  expect world.circuit.discharges.map(discharge => discharge.plasma)
    == [plasma.Plasma(:helium, 50), plasma.Plasma(:argon, 40)]
  expect world.hazes == [Haze(100), Haze(80)]
}

test "a paused tube holds as much gas as the dial says, even if it has never run" {
  (pressure, least, most) = each((10, 740, 860), (20, 1600, 1600))
  var world = World(alone(samples.straight(100)))
  run(edit world, 1, dials: Dials { pressure }, pace: :paused)
  atoms = List.filled_by(1600, square => world.discharge().atoms.atom_in(square))
  expect least <= atoms.count(atom => atom is not none) <= most
  expect world.discharge().plasma.electrons.is_empty()
}

// ## The magnet

test "the magnet pushes the glow in every tube within its reach, and in no other" {
  set_time_limit(2m)
  rows = [0, 24, 100].map(y => samples.part([vec2(0, F32(y)), vec2(200, F32(y))]))
  var world = World(samples.sign_of(rows)), offsets = List.filled(3, List<F32>())
  world.lens.look_at(vec2(100, 12))
  run(edit world, 12 * 60)
  world.move_tool(vec2(0.5, 0.5))
  for _ in 0..15 {
    run(edit world, 60)
    for index, discharge in world.circuit.discharges {
      for glow in discharge.plasma.glows {
        if 85 < glow.at.x < 115 { offsets[index].push(glow.at.y) }
      }
    }
  }

  [first, second, far] = offsets.map(ys => ys.sum() / F32(ys.size)) else never
  expect first > 4 and second > 4 and far.abs() < 1.5
}

test "the pointer is a magnet, except while a tube is being bent" {
  var world = World(alone(samples.straight(100)))
  expect world.magnet() is none
  world.move_tool(vec2(0.5, 0.5))
  expect world.magnet()?.point == world.lens.center
  world.start_new_sign()
  expect world.magnet() is none
}

test "the flame is lit where the magnet was, and the magnet comes back where the flame was" {
  var world = World(alone(samples.straight(100)))
  world.move_tool(vec2(0.2, 0.3))
  if each(false, true) { world.start_new_sign() } else { world.start_addition(none) }
  expect world.tool.position() == vec2(0.2, 0.3)
  world.move_tool(vec2(0.7, 0.6))
  if each(false, true) { world.stop_bending() } else { world.magnify(:bands) }
  expect world.tool == :magnet(vec2(0.7, 0.6))
  world.put_magnet_away()
  expect world.magnet() is none
}

test "the magnet pushes the glow most of the way to a wall, from Bands to the closest zoom" {
  set_time_limit(5m)
  (level, scale) =
    each((Magnification.bands, 1), (Magnification.atoms, 1), (Magnification.atoms, 99))
  side: F32 = each(1, -1)
  var world = World(alone(samples.straight(300))), offsets = List<F32>()
  world.magnify(level)
  world.lens.zoom(F32(scale), vec2(0.5, 0.5))
  world.aim_lens(vec2(150, 0))
  run(edit world, 12 * 60)
  world.move_tool(vec2(0.5, 0.5))
  if side < 0 { world.flip_magnet() }
  run(edit world, 2 * 60)
  for _ in 0..30 * 4 {
    run(edit world, 15)
    for glow in world.discharge().plasma.glows {
      if (glow.at.x - 150).abs() <= 2 * tube.radius { offsets.push(glow.at.y) }
    }
  }

  expect offsets.size > 500
  expect side * offsets.sum() / F32(offsets.size) >= 0.65 * tube.radius
}

type Zooms = List<i8> where it.size <= 6

test "however the lens comes closer than Bands, the magnet is the one at Bands" (
  level: Magnification,
  zooms: Zooms,
) {
  var world = World(alone(samples.straight(100)))
  world.move_tool(vec2(0.5, 0.5))
  at_bands = world.magnet() else never
  world.magnify(level)
  for zoom in zooms + [0] {
    for _ in 0..20 {
      run(edit world, 1, pace: :paused)
      held = world.magnet() else never
      if world.lens.span <= 60 {
        expect held == Magnet { ..at_bands, point: held.point }
      } else {
        expect held.reach.is_near(at_bands.reach * (world.lens.span / 60).sqrt(), 0.001)
      }
    }

    world.lens.zoom((F32(zoom) / 32).exp2(), vec2(0.5, 0.5))
  }
}

// ## The lens

test "a line that's begun at once stays where it was drawn" {
  var world = World(alone(samples.straight(100)))
  world.start_new_sign()
  run(edit world, 15)
  world.move_tool(vec2(0.1, 0.1))
  world.extend_line()
  run(edit world, 60)
  expect world.sketch()?.line.first() == world.pointed_at()
}

test "from the whole sign, aiming at a hairpin bend brings it into view" {
  tip = hairpin.joints.max_by(joint => joint.point.y)?.point else never
  var world = World(alone(hairpin))
  world.magnify(:sign)
  world.aim_lens(tip)
  run(edit world, 120, pace: :paused)
  expect (world.lens.center - tip).length() < 0.1
}

test "whatever the lens was doing, it goes inside the tube where it's aimed, and stays there" (
  level: Magnification,
  is_bending: Bool,
  along: u8,
) {
  var world = World(alone(hairpin))
  world.magnify(level)
  if is_bending { world.start_new_sign() }
  point = hairpin.joint_at(F32(along)).point
  world.aim_lens(point)
  run(edit world, 120, pace: :paused)
  expect (world.lens.center - point).length() < 0.1 and world.lens.span < 61
}

test "when the anode takes the electron that's followed, the lens goes on with another" {
  var world = glowing_argon(), losses = 0
  world.magnify(:electron)
  var before = world.followed() else never
  for _ in 0..1200 {
    run(edit world, 1)
    after = world.followed() else panic("no electron is followed")
    if before.at.x > 99 and (after.at - before.at).length() > 1.5 { losses += 1 }
    before = after
  }

  expect losses > 0
}

// ## Choosing a tube

// A tube of neon along y = 0, and one of argon along y = 100, which have been lit for a while.
fn two_rows(level: Magnification) -> World {
  var world = World(samples.rows([(200, :neon), (200, :argon)]))
  run(edit world, 120)
  world.magnify(level)
  run(edit world, 120)
  world
}

test "at Bands or closer, choosing a tube takes the lens to it at the same magnification" {
  level = each(Magnification.bands, Magnification.atoms, Magnification.electron)
  var world = two_rows(level)
  if level != :electron and each(false, true) { world.aim_lens(vec2(50, 0)) }
  for (index, y) in [(1, 100), (0, 0)] {
    world.choose(index)
    run(edit world, 120)
    expect world.chosen == index and world.lens.magnification() == level
    expect (world.lens.center.y - F32(y)).abs() <= tube.radius
  }
}

test "from Sign, neither choosing nor dragging affects the other, and Bands tours the chosen tube" {
  var world = two_rows(:sign)
  before = world.lens
  world.choose(1)
  expect world.lens == before
  world.move_lens(vec2(0, 0.2), 1, vec2(0.5, 0.5))
  expect world.chosen == 1

  world.magnify(:bands)
  run(edit world, 120)
  start = world.lens.center
  run(edit world, 600)
  expect world.lens.center.y.is_near(100, 0.01) and world.lens.center.x > start.x + 10
}

test "One electron follows one of the chosen tube's, and goes to that tube even if it has none" {
  var world = two_rows(:electron)
  world.choose(1)
  expect world.circuit.discharges[1].plasma.electrons.has(world.followed() else never)

  world.refill(:helium)
  world.choose(0)
  run(edit world, 120, pace: :paused)
  expect world.followed() is none and world.lens.center.y.abs() < 0.1
}

test "moving the lens chooses the nearest tube, unless the chosen one is still under its middle" {
  level = samples.part([vec2(0, 0), vec2(200, 0)])
  var world = World(samples.sign_of([level, samples.part([vec2(100, -100), vec2(100, 100)])]))
  world.aim_lens(vec2(50, 0))
  for (x, y, expected) in [
    (100, 0, 0), (100, 9, 0), (100, 11, 1), (100, 0, 1), (109, 0, 1), (111, 0, 0), (140, 30, 0),
    (130, 40, 1),
  ] {
    run(edit world, 120, pace: :paused)
    world.move_lens((world.lens.center - vec2(F32(x), F32(y))) / 60, 1, vec2(0.5, 0.5))
    expect world.chosen == expected
  }
}

test "zooming in on a tube from Sign chooses it, and so does aiming at it" {
  var world = two_rows(:sign)
  camera = world.lens.camera()
  world.move_lens(Vec2.zero(), 5, (vec2(100, 100) - camera.top_left) / camera.size)
  expect world.chosen == 1
  world.aim_lens(vec2(100, 40))
  expect world.chosen == 0 and world.lens.goal_center == vec2(100, 0)
}

test "the tour of one tube among several keeps that tube under the lens's middle" {
  var world = World(Sign.martini.layout(:neon))
  world.choose(each(0..3))
  run(edit world, 120, pace: :paused)
  for _ in 0..100 {
    run(edit world, 60, pace: :paused)
    expect world.discharge().tube.distance_to(world.lens.center) < glass_radius
  }
}

test "a tour that crosses another tube doesn't choose it" {
  upright = samples.part([vec2(60, -100), vec2(60, 100)])
  var world = World(samples.sign_of([samples.part([vec2(0, 0), vec2(200, 0)]), upright]))
  run(edit world, 30 * 60, pace: :paused)
  expect world.chosen == 0 and world.lens.center.x > 75
}

// ## Switching a tube off

fn switches(world: World) -> List<Bool> {
  List.filled_by(world.layout.parts.size, index => world.circuit.is_switched_on(index))
}

test "the chosen tube's haze dies away when it's off, and it can still be looked into" {
  var world = two_rows(:bands)
  world.choose(1)
  run(edit world, 240)
  world.switch_chosen(false)
  world.choose(0)
  run(edit world, 360)
  brightness = world.hazes.map(haze => List.filled_by(50, slice => haze.mean_of(slice)).sum())
  expect switches(world) == [true, false] and brightness[0] > 10 and brightness[1] < 0.1

  world.aim_lens(vec2(100, 100))
  run(edit world, 120)
  expect world.chosen == 1 and (world.lens.center - vec2(100, 100)).length() < 0.1
}

test "a tube that's switched on during a pause gets its spark when the sign runs again" {
  var world = World(alone(samples.straight(100)))
  world.switch_chosen(false)
  run(edit world, 10)
  world.switch_chosen(true)
  run(edit world, 10, pace: :paused)
  expect world.discharge().plasma.electrons.is_empty()
  run(edit world, 1, pace: :slow)
  expect world.discharge().plasma.electrons.size == 50
}

test "refilling or hanging switches every tube on, and a line that's given up doesn't" {
  var world = two_rows(:sign)
  world.switch_chosen(false)
  world.choose(1)
  world.start_addition(none)
  sketch_line(edit world, [vec2(0.4, 0.1), vec2(0.4, 0.6)])
  world.stop_bending()
  expect switches(world) == [false, true]

  if each(false, true) { world.refill(:helium) } else { world.hang(world.layout) }
  expect switches(world) == [true, true]
}

// ## Any session

// All that a person can do.
type Act =
  | wait
  | point(u8, u8)
  | flip
  | zoom_out
  | magnify(Magnification)
  | refill(Gas)
  | bend(Scribble)
  | add(Scribble)
  | choose(u8)
  | switch(Bool)
  | drag(i8, i8)

type Session = List<(Act, Dials, Pace)> where 1 <= it.size <= 8

fn perform(edit world: World, act: Act) {
  match act {
    :wait => {}
    :point(x, y) => world.move_tool(vec2(F32(x), F32(y)) / 255)
    :flip => world.flip_magnet()
    :zoom_out => world.lens.zoom(0.1, vec2(0.5, 0.5))
    :magnify(level) => world.magnify(level)
    :refill(filling) => world.refill(filling)
    :choose(number) => world.choose(number % world.layout.parts.size)
    :switch(is_on) => world.switch_chosen(is_on)
    :drag(x, y) => world.move_lens(vec2(F32(x), F32(y)) / 128, 1, vec2(0.5, 0.5))
    :add(scribble) => {
      if world.layout.obstacle() is not none { return }
      world.start_addition(none)
      sketch_line(edit world, scribble.map(((x, y)) => vec2(F32(x), F32(y)) / 600 + 0.5))
      made = world.sketched_sign() else return
      world.hang(made, chosen: made.parts.size - 1)
    }
    :bend(scribble) => {
      shape = bending.bend(scribble.map(((x, y)) => vec2(F32(x), F32(y)))) else return
      world.hang(alone(shape, gas: world.discharge().plasma.gas))
    }
  }
}

test "whatever a person does, the particles stay in their tubes and the lens stays near them" (
  session: Session,
) {
  set_time_limit(5m)
  var world = glowing_argon()
  for (act, dials, pace) in session {
    perform(edit world, act)
    for _ in 0..6 {
      run(edit world, 10, dials: dials, pace: pace)
      for discharge in world.circuit.discharges {
        (glass, contents) = (discharge.tube, discharge.plasma)
        places = contents.electrons.map(electron => electron.at)
          + contents.ions.map(ion => ion.at)
          + contents.glows.map(glow => glow.at)
        expect places.all(
          place => 0 <= place.x <= F32(glass.length()) and place.y.abs() <= tube.radius
        )
        expect contents.electrons.all(electron => electron.heading.length().is_near(1, 0.001))
        expect contents.electrons.count(electron => electron.is_followed) <= 1
      }

      expect world.lens.center.length() < 1000
    }
  }
}
