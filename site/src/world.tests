import ./stages { AnyWindow }
import ./tube/bending
import ./tube/samples { alone }
import ./tube/signs { Sign }
import ./tube/tube { Tube }

fn run(edit world: World, steps: Int, dials: Dials = Dials {}, pace: Pace = :normal) {
  for _ in 0..steps { world.step(dials, pace) }
}

fn glowing_argon() -> World {
  var world = World(alone(samples.straight(100), gas: :argon))
  run(edit world, 300)
  world
}

test "the pace sets how fast the tube's clock runs" {
  (pace, seconds) = each((Pace.paused, 0.0), (Pace.slow, 0.18), (Pace.normal, 1.0))
  var world = World(alone(samples.straight(100)))
  run(edit world, 60, pace: pace)
  expect world.discharge().atoms.time.is_near(seconds, 0.0001)
}

test "a new tube or a new gas starts dark and uncharged, and keeps the other as it was" {
  var world = glowing_argon()
  expect world.hazes != [Haze(100)] and world.discharge().plasma.in_by_cathode > 0

  (length, filling) = each((80, Gas.argon), (100, Gas.helium))
  if length == 80 {
    world.hang(alone(samples.straight(80), gas: :argon))
  } else {
    world.refill(:helium)
  }

  expect world.discharge().tube.length() == length
  expect world.discharge().plasma == plasma.Plasma(filling, length / 2)
  expect world.hazes == [Haze(length)]
}

test "refilling one tube starts them all from zero, and the others keep their gases" {
  var world = World(samples.rows([(100, :neon), (80, :argon)]))
  run(edit world, 300)
  expect world.hazes[0] != Haze(100) and world.hazes[1] != Haze(80)
  world.refill(:helium)
  expect world.circuit.discharges.map(lit => lit.plasma)
    == [plasma.Plasma(:helium, 50), plasma.Plasma(:argon, 40)]
  expect world.hazes == [Haze(100), Haze(80)]
}

test "the magnet pushes the glow in every tube within its reach, and in no other" {
  set_time_limit(2m)
  rows = [0, 24, 100].map(y => samples.part([vec2(0, F32(y)), vec2(200, F32(y))]))
  var world = World(samples.sign_of(rows)), offsets = List.filled(3, List<F32>())
  world.lens.look_at(vec2(100, 12))
  run(edit world, 12 * 60)
  world.pointer = vec2(0.5, 0.5)
  for _ in 0..15 {
    run(edit world, 60)
    for index, lit in world.circuit.discharges {
      for glow in lit.plasma.glows {
        if 85 < glow.at.x < 115 { offsets[index].push(glow.at.y) }
      }
    }
  }

  [first, second, far] = offsets.map(ys => ys.sum() / F32(ys.size)) else never
  expect first > 4 and second > 4 and far.abs() < 1.5
}

test "the pointer is a magnet, except while a tube is being bent" {
  var world = World(alone(samples.straight(100)))
  expect world.magnet() is none
  world.pointer = vec2(0.5, 0.5)
  expect world.magnet()?.point == world.lens.center
  world.start_sketch()
  expect world.magnet() is none
}

test "the magnet pushes the glow most of the way to a wall, from Bands to the closest zoom" {
  set_time_limit(5m)
  (level, scale) =
    each((Magnification.bands, 1), (Magnification.atoms, 1), (Magnification.atoms, 99))
  side: F32 = each(1, -1)
  var world = World(alone(samples.straight(300))), offsets = List<F32>()
  world.magnify(level)
  world.lens.zoom(F32(scale), vec2(0.5, 0.5))
  world.aim_lens(vec2(150, 0))
  run(edit world, 12 * 60)
  world.pointer = vec2(0.5, 0.5)
  if side < 0 { world.flip_magnet() }
  run(edit world, 2 * 60)
  for _ in 0..30 * 4 {
    run(edit world, 15)
    for glow in world.discharge().plasma.glows {
      if (glow.at.x - 150).abs() <= 2 * tube.radius { offsets.push(glow.at.y) }
    }
  }

  expect offsets.size > 500
  expect side * offsets.sum() / F32(offsets.size) >= 0.65 * tube.radius
}

type Zooms = List<i8> where it.size <= 6

test "however the lens comes closer than Bands, the magnet is the one at Bands" (
  level: Magnification,
  zooms: Zooms,
) {
  var world = World(alone(samples.straight(100)))
  world.pointer = vec2(0.5, 0.5)
  at_bands = world.magnet() else never
  world.magnify(level)
  for zoom in zooms + [0] {
    for _ in 0..20 {
      run(edit world, 1, pace: :paused)
      held = world.magnet() else never
      if world.lens.span <= 60 {
        expect held == Magnet { ..at_bands, point: held.point }
      } else {
        expect held.reach.is_near(at_bands.reach * (world.lens.span / 60).sqrt(), 0.001)
      }
    }

    world.lens.zoom((F32(zoom) / 32).exp2(), vec2(0.5, 0.5))
  }
}

test "a line that's begun at once stays where it was drawn" {
  var world = World(alone(samples.straight(100)))
  world.start_sketch()
  run(edit world, 15)
  world.pointer = vec2(0.1, 0.1)
  world.extend_sketch()
  run(edit world, 60)
  expect world.sketch?.line.first() == world.pointed_at()
}

const hairpin = samples.bent([vec2(0, 0), vec2(0, 100), vec2(24, 100), vec2(24, 0)])

test "from the whole sign, aiming at a hairpin bend brings it into view" {
  tip = hairpin.joints.max_by(joint => joint.point.y)?.point else never
  var world = World(alone(hairpin))
  world.magnify(:sign)
  world.aim_lens(tip)
  run(edit world, 120, pace: :paused)
  expect (world.lens.center - tip).length() < 0.1
}

test "whatever the lens was doing, it goes inside the tube where it's aimed, and stays there" (
  level: Magnification,
  is_bending: Bool,
  along: u8,
) {
  var world = World(alone(hairpin))
  world.magnify(level)
  if is_bending { world.start_sketch() }
  point = hairpin.joint_at(F32(along)).point
  world.aim_lens(point)
  run(edit world, 120, pace: :paused)
  expect (world.lens.center - point).length() < 0.1 and world.lens.span < 61
}

test "when the anode takes the electron that's followed, the lens goes on with another" {
  var world = glowing_argon(), losses = 0
  world.magnify(:electron)
  var before = world.followed() else never
  for _ in 0..1200 {
    run(edit world, 1)
    after = world.followed() else panic("no electron is followed")
    if before.at.x > 99 and (after.at - before.at).length() > 1.5 { losses += 1 }
    before = after
  }

  expect losses > 0
}

test "a paused tube holds as much gas as the dial says, even if it has never run" {
  (pressure, least, most) = each((10, 740, 860), (20, 1600, 1600))
  var world = World(alone(samples.straight(100)))
  run(edit world, 1, dials: Dials { pressure }, pace: :paused)
  atoms = List.filled_by(1600, square => world.discharge().atoms.atom_in(square))
  expect least <= atoms.count(atom => atom is not none) <= most
  expect world.discharge().plasma.electrons.is_empty()
}

// All that a person can do. A scribble is kept to four points, so that its tube is quick to run.
type Scribble = List<(i8, i8)> where it.size <= 4

type Act =
  | wait
  | point(u8, u8)
  | flip
  | zoom_out
  | magnify(Magnification)
  | refill(Gas)
  | bend(Scribble)
  | add(Scribble)
  | choose(u8)
  | switch(Bool)
  | drag(i8, i8)

type Session = List<(Act, Dials, Pace)> where 1 <= it.size <= 8

fn perform(edit world: World, act: Act) {
  match act {
    :wait => {}
    :point(x, y) => world.pointer = vec2(F32(x), F32(y)) / 255
    :flip => world.flip_magnet()
    :zoom_out => world.lens.zoom(0.1, vec2(0.5, 0.5))
    :magnify(level) => world.magnify(level)
    :refill(filling) => world.refill(filling)
    :choose(number) => world.choose(number % world.layout.parts.size)
    :switch(is_on) => world.switch_chosen(is_on)
    :drag(x, y) => world.move_lens(vec2(F32(x), F32(y)) / 128, 1, vec2(0.5, 0.5))
    :add(scribble) => {
      if world.layout.obstacle() is not none { return }
      world.start_addition(none)
      draw(edit world, scribble.map(((x, y)) => vec2(F32(x), F32(y)) / 600 + 0.5))
      made = world.sketched_sign() else return
      world.hang(made, chosen: made.parts.size - 1)
    }
    :bend(scribble) => {
      shape = bending.bend(scribble.map(((x, y)) => vec2(F32(x), F32(y)))) else return
      world.hang(alone(shape, gas: world.discharge().plasma.gas))
    }
  }
}

test "whatever a person does, the particles stay in their tubes and the lens stays near them" (
  session: Session,
) {
  set_time_limit(5m)
  var world = glowing_argon()
  for (act, dials, pace) in session {
    perform(edit world, act)
    for _ in 0..6 {
      run(edit world, 10, dials: dials, pace: pace)
      for lit in world.circuit.discharges {
        (glass, contents) = (lit.tube, lit.plasma)
        places = contents.electrons.map(electron => electron.at)
          + contents.ions.map(ion => ion.at)
          + contents.glows.map(glow => glow.at)
        expect places.all(
          place => 0 <= place.x <= F32(glass.length()) and place.y.abs() <= tube.radius
        )
        expect contents.electrons.all(electron => electron.heading.length().is_near(1, 0.001))
        expect contents.electrons.count(electron => electron.is_followed) <= 1
      }

      expect world.lens.center.length() < 1000
    }
  }
}

// ## The whole sign

// The glass is everything within this distance of its middle, which runs on 14 into each electrode.
const glass_radius: F32 = 9.6

fn middle_of_glass(glass: Tube) -> List<Vec2> {
  (first, last) = (glass.joints[0], glass.joints[glass.length()])
  glass.joints.map(joint => joint.point)
    + List.filled_by(15, step => first.point - first.forward * F32(step))
    + List.filled_by(15, step => last.point + last.forward * F32(step))
}

// Whether discs at these pixels are all in the window, and off every panel.
fn are_clear(stage: Stage, pixels: [Vec2], shift: Vec2, radius: F32) -> Bool {
  pixels.all(unshifted => {
    pixel = unshifted + shift
    radius <= pixel.x <= stage.size.x - radius
      and radius <= pixel.y <= stage.size.y - radius
      and stage.panels.all(
        panel => (pixel.max(panel.low).min(panel.high) - pixel).length() >= radius
      )
  })
}

// After three seconds all of the glass is in sight. If it were a twentieth larger, with 12 pixels
// to spare, there'd be no place for it.
fn expect_fitted(edit world: World, stage: Stage) {
  run(edit world, 180, pace: :paused)
  camera = world.lens.camera()
  scale = stage.size.x / camera.size.x
  middles = world.layout.parts.flat_map(part => middle_of_glass(part.shape))
  pixels = middles.map(point => (point - camera.top_left) * scale)
  expect are_clear(stage, pixels, Vec2.zero(), glass_radius * scale)
  expect world.lens.magnification() == :sign

  larger = pixels.map(pixel => (pixel - pixels[0]) * 1.05)
  for y in 0..=60 {
    for x in 0..=60 {
      shift = stage.size * vec2(F32(x), F32(y)) / 60
      expect not are_clear(stage, larger, shift, glass_radius * scale * 1.05 + 12)
    }
  }
}

test "any tube in any window is all in sight, as large as can be, and again in another window" (
  scribble: Scribble,
  stretch: u8,
  first: AnyWindow,
  second: AnyWindow,
) {
  set_time_limit(5m)
  line = scribble.map(((x, y)) => vec2(F32(x), F32(y)) * (1 + F32(stretch) / 32))
  var world = World(alone(samples.straight(100)))
  world.resize(first.stage())
  world.hang(alone(bending.bend(line) else samples.straight(64)))
  expect_fitted(edit world, first.stage())
  world.resize(second.stage())
  expect_fitted(edit world, second.stage())
}

test "each ready-made sign is fitted when Sign is chosen, and so is the longest tube" {
  set_time_limit(5m)
  glass = each(Sign.all.map(sign => sign.layout(:neon)) + [alone(samples.straight(2400))])
  stage = each(stages.desk, stages.phone)
  var world = World(glass)
  world.resize(stage)
  world.magnify(:sign)
  expect_fitted(edit world, stage)
}

test "a sign of several tubes is fitted as a whole" (window: AnyWindow) {
  set_time_limit(5m)
  var world = World(samples.rows([(64, :neon), (400, :neon), (100, :neon)]))
  world.resize(window.stage())
  world.magnify(:sign)
  expect_fitted(edit world, window.stage())
}

type Nudge = drag | zoom | aim | bands

test "once the lens has been moved, a new window leaves it where it was put" (
  nudge: Nudge,
  window: AnyWindow,
) {
  var world = World(alone(hairpin))
  world.resize(stages.desk)
  world.magnify(:sign)
  match nudge {
    :drag => world.lens.drag(vec2(0.05, 0.02))
    :zoom => world.lens.zoom(0.8, vec2(0.3, 0.6))
    :aim => world.aim_lens(vec2(0, 50))
    :bands => world.magnify(:bands)
  }

  var undisturbed = copy world
  world.resize(window.stage())
  run(edit world, 60, pace: :paused)
  run(edit undisturbed, 60, pace: :paused)
  expect (world.lens.center, world.lens.span) == (undisturbed.lens.center, undisturbed.lens.span)
}

test "zooming out from the longest sign on a phone doesn't bring it closer" {
  var world = World(alone(samples.straight(2400)))
  world.resize(stages.phone)
  world.magnify(:sign)
  world.lens.zoom(0.9, vec2(0.5, 0.5))
  run(edit world, 180, pace: :paused)
  expect world.lens.span > 2400
}

test "if the panels leave no room at all, the sign still fills the window" {
  var world = World(alone(hairpin))
  size = each(vec2(200, 100), vec2(1, 1))
  world.resize(Stage { size, panels: [stage.Box { low: Vec2.zero(), high: size }] })
  world.magnify(:sign)
  run(edit world, 180, pace: :paused)
  expect 130 < world.lens.span < 200 and (world.lens.center - vec2(12, 40)).length() < 10
}

// ## The electrodes' labels

fn names(world: World) -> List<Text> { world.labels().map(label => Text(label.electrode.label)) }

test "at Bands or closer an electrode that's in view is labeled, and from Sign neither is" {
  stage = each(stages.desk, stages.phone)
  scale: F32 = each(1, 2.5, 99)
  var world = World(alone(samples.straight(300)))
  world.resize(stage)
  world.lens.zoom(scale, vec2(0.5, 0.5))
  for (along, expected) in [(0, "Cathode"), (150, ""), (300, "Anode")] {
    world.aim_lens(vec2(F32(along), 0))
    run(edit world, 120, pace: :paused)
    expect names(world).join(" ") == expected
  }

  world.magnify(:sign)
  run(edit world, 120, pace: :paused)
  expect names(world).is_empty()
}

test "the electrodes at both ends of a link have labels, which keep apart" {
  var world = World(samples.sign_of([
    samples.part([vec2(0, 0), vec2(100, 0)]),
    samples.part([vec2(110, 0), vec2(210, 0)]),
  ]))

  world.lens.look_at(vec2(105, 0))
  run(edit world, 120, pace: :paused)
  [one, other] = world.labels() else panic("there aren't two labels")
  expect names(world) == ["Anode", "Cathode"] and (one.tube, other.tube) == (0, 1)
  expect Stage { panels: [one.box] }.is_clear(other.box)
}

test "two electrodes in one place each have a label, and one behind a panel has none" {
  var world = World(alone(samples.bent([vec2(0, 0), vec2(200, 0), vec2(0, 0)])))
  world.aim_lens(vec2(0, 0))
  run(edit world, 120, pace: :paused)
  [one, other] = world.labels() else panic("there aren't two labels")
  expect Stage { panels: [one.box] }.is_clear(other.box)

  world.resize(Stage { panels: [stage.Box { low: Vec2.zero(), high: vec2(350, 600) }] })
  expect names(world).is_empty()
}

test "an electrode that only shows in the gap under the controls has no label" {
  var world = World(alone(samples.straight(300)))
  world.resize(stages.desk)
  world.lens.look_at(vec2(-7, -36.6))
  run(edit world, 120, pace: :paused)
  expect names(world).is_empty()
}

test "an electrode that shows on each side of the controls is labeled on one side" {
  var world = World(alone(samples.straight(300)))
  world.resize(Stage {
    size: vec2(900, 600),
    panels: [stage.Box { low: vec2(200, 300), high: vec2(700, 600) }],
  })

  world.lens.zoom(6, vec2(0.5, 0.5))
  world.lens.look_at(vec2(-7, -11))
  run(edit world, 120, pace: :paused)
  [label] = world.labels() else panic("there isn't one label")
  expect label.box.low.y > 500
}

test "wherever the lens is, a label is in sight, and by an electrode that's in sight" (
  window: AnyWindow,
  offset: (i8, i8),
  zoom: u8,
) {
  stage = window.stage()
  var world = World(alone(samples.straight(300)))
  world.resize(stage)
  world.lens.zoom(1 + F32(zoom) / 40, vec2(0.5, 0.5))
  world.lens.look_at(vec2(F32(offset.0), F32(offset.1)) / 4)
  run(edit world, 120, pace: :paused)

  // The cathode's metal is 21 long and 14 wide.
  camera = world.lens.camera()
  scale = stage.size.x / camera.size.x
  core = List.filled_by(15, step => (vec2(-F32(step), 0) - camera.top_left) * scale)
  if core.any(pixel => are_clear(stage, [pixel], Vec2.zero(), 13)) {
    expect names(world) == ["Cathode"]
  }

  for label in world.labels() {
    corners = [
      label.box.low,
      label.box.high,
      vec2(label.box.low.x, label.box.high.y),
      vec2(label.box.high.x, label.box.low.y),
    ]
    expect are_clear(stage, corners, Vec2.zero(), 1)

    // If the electrode shows in a gap that's too narrow for its label, that's just past the panel.
    detour = stage.panels.map(panel => panel.high.y - panel.low.y).max() else never
    middle = label.box.low.mix(label.box.high, 0.5)
    expect core.any(pixel => (pixel - middle).length() < 8 * scale + 60 + detour)
  }
}

// ## Choosing a tube

// A tube of neon along y = 0, and one of argon along y = 100, which have been lit for a while.
fn two_rows(level: Magnification) -> World {
  var world = World(samples.rows([(200, :neon), (200, :argon)]))
  run(edit world, 120)
  world.magnify(level)
  run(edit world, 120)
  world
}

test "at Bands or closer, choosing a tube takes the lens to it at the same magnification" {
  level = each(Magnification.bands, Magnification.atoms, Magnification.electron)
  var world = two_rows(level)
  if level != :electron and each(false, true) { world.aim_lens(vec2(50, 0)) }
  for (index, y) in [(1, 100), (0, 0)] {
    world.choose(index)
    run(edit world, 120)
    expect world.chosen == index and world.lens.magnification() == level
    expect (world.lens.center.y - F32(y)).abs() <= tube.radius
  }
}

test "from Sign, neither choosing nor dragging affects the other, and Bands tours the chosen tube" {
  var world = two_rows(:sign)
  before = world.lens
  world.choose(1)
  expect world.lens == before
  world.move_lens(vec2(0, 0.2), 1, vec2(0.5, 0.5))
  expect world.chosen == 1

  world.magnify(:bands)
  run(edit world, 120)
  start = world.lens.center
  run(edit world, 600)
  expect world.lens.center.y.is_near(100, 0.01) and world.lens.center.x > start.x + 10
}

test "One electron follows one of the chosen tube's, and goes to that tube even if it has none" {
  var world = two_rows(:electron)
  world.choose(1)
  expect world.circuit.discharges[1].plasma.electrons.has(world.followed() else never)

  world.refill(:helium)
  world.choose(0)
  run(edit world, 120, pace: :paused)
  expect world.followed() is none and world.lens.center.y.abs() < 0.1
}

test "moving the lens chooses the nearest tube, unless the chosen one is still under its middle" {
  level = samples.part([vec2(0, 0), vec2(200, 0)])
  var world = World(samples.sign_of([level, samples.part([vec2(100, -100), vec2(100, 100)])]))
  world.aim_lens(vec2(50, 0))
  for (x, y, expected) in [
    (100, 0, 0), (100, 9, 0), (100, 11, 1), (100, 0, 1), (109, 0, 1), (111, 0, 0), (140, 30, 0),
    (130, 40, 1),
  ] {
    run(edit world, 120, pace: :paused)
    world.move_lens((world.lens.center - vec2(F32(x), F32(y))) / 60, 1, vec2(0.5, 0.5))
    expect world.chosen == expected
  }
}

test "zooming in on a tube from Sign chooses it, and so does aiming at it" {
  var world = two_rows(:sign)
  camera = world.lens.camera()
  world.move_lens(Vec2.zero(), 5, (vec2(100, 100) - camera.top_left) / camera.size)
  expect world.chosen == 1
  world.aim_lens(vec2(100, 40))
  expect world.chosen == 0 and world.lens.goal_center == vec2(100, 0)
}

test "the tour of one tube among several keeps that tube under the lens's middle" {
  var world = World(Sign.martini.layout(:neon))
  world.choose(each(0..3))
  run(edit world, 120, pace: :paused)
  for _ in 0..100 {
    run(edit world, 60, pace: :paused)
    expect world.discharge().tube.distance_to(world.lens.center) < glass_radius
  }
}

test "a tour that crosses another tube doesn't choose it" {
  upright = samples.part([vec2(60, -100), vec2(60, 100)])
  var world = World(samples.sign_of([samples.part([vec2(0, 0), vec2(200, 0)]), upright]))
  run(edit world, 30 * 60, pace: :paused)
  expect world.chosen == 0 and world.lens.center.x > 75
}

// ## Switching a tube off

fn switches(world: World) -> List<Bool> {
  List.filled_by(world.layout.parts.size, index => world.circuit.is_switched_on(index))
}

test "the chosen tube's haze dies away when it's off, and it can still be looked into" {
  var world = two_rows(:bands)
  world.choose(1)
  run(edit world, 240)
  world.switch_chosen(false)
  world.choose(0)
  run(edit world, 360)
  brightness = world.hazes.map(haze => List.filled_by(50, slice => haze.mean_of(slice)).sum())
  expect switches(world) == [true, false] and brightness[0] > 10 and brightness[1] < 0.1

  world.aim_lens(vec2(100, 100))
  run(edit world, 120)
  expect world.chosen == 1 and (world.lens.center - vec2(100, 100)).length() < 0.1
}

test "a tube that's switched on during a pause gets its spark when the sign runs again" {
  var world = World(alone(samples.straight(100)))
  world.switch_chosen(false)
  run(edit world, 10)
  world.switch_chosen(true)
  run(edit world, 10, pace: :paused)
  expect world.discharge().plasma.electrons.is_empty()
  run(edit world, 1, pace: :slow)
  expect world.discharge().plasma.electrons.size == 50
}

test "refilling or hanging switches every tube on, and a line that's given up doesn't" {
  var world = two_rows(:sign)
  world.switch_chosen(false)
  world.choose(1)
  world.start_addition(none)
  draw(edit world, [vec2(0.4, 0.1), vec2(0.4, 0.6)])
  world.magnify(:sign)
  expect switches(world) == [false, true]

  if each(false, true) { world.refill(:helium) } else { world.hang(world.layout) }
  expect switches(world) == [true, true]
}

// ## Adding a tube

fn expect_room_to_add(world: World, stage: Stage) {
  camera = world.lens.camera()
  scale = stage.size.x / camera.size.x
  middles = world.layout.parts.flat_map(part => middle_of_glass(part.shape))
  pixels = middles.map(point => (point - camera.top_left) * scale)
  expect are_clear(stage, pixels, Vec2.zero(), (glass_radius + 48) * scale)
  expect world.lens.span >= 519.9
}

test "a sign that's added to is all in sight with room around it, and again in another window" (
  sign: Sign,
  level: Magnification,
  first: AnyWindow,
  second: AnyWindow,
) {
  set_time_limit(5m)
  var world = World(sign.layout(:neon))
  world.resize(first.stage())
  world.magnify(level)
  world.start_addition(none)
  expect_room_to_add(world, first.stage())
  world.resize(second.stage())
  if second.stage().size != first.stage().size { expect_room_to_add(world, second.stage()) }
}

test "however the panels change before a line, the sign has room, unless it's where it was drawn" (
  sign: Sign,
  first: AnyWindow,
  second: AnyWindow,
) {
  set_time_limit(5m)
  changed = AnyWindow { ..second, size: first.size }.stage()
  var world = World(sign.layout(:neon))
  world.resize(first.stage())
  world.start_addition(none)
  bench = copy world.lens
  world.resize(changed)
  expect_room_to_add(world, changed)

  // Nor does the wall move once the line has begun.
  draw(edit world, [vec2(0.5, 0.5)])
  begun = world.lens.camera()
  world.resize(first.stage())
  expect world.lens.camera() == begun
  world.wipe_sketch()
  expect_room_to_add(world, first.stage())

  world.start_addition(bench)
  world.resize(changed)
  expect world.lens.camera() == bench.camera()
}

fn draw(edit world: World, line: [Vec2]) {
  for uv in line {
    world.pointer = uv
    world.extend_sketch()
  }
}

test "tubes that were just drawn are where they were drawn, unless the window has changed" {
  var world = World(Sign.heart.layout(:argon))
  world.resize(stages.desk)
  if each(false, true) { world.start_sketch() } else { world.start_addition(none) }
  draw(edit world, [vec2(0.4, 0.1), vec2(0.4, 0.6)])
  bench = copy world.lens
  world.hang(world.sketched_sign() else never)
  run(edit world, 60, pace: :paused)
  expect world.lens.camera() != bench.camera()

  world.start_addition(bench)
  expect world.lens.camera() == bench.camera()
  world.magnify(:sign)
  world.resize(stages.phone)
  world.start_addition(bench)
  expect_room_to_add(world, stages.phone)
}

test "an added tube goes last with the chosen tube's gas, and a new window doesn't move its line" {
  var world = World(Sign.martini.layout(:neon))
  world.choose(1)
  world.start_addition(none)
  draw(edit world, [vec2(0.1, 0.1)])
  before = (world.lens.center, world.lens.span)
  world.resize(stages.phone)
  expect world.sketched_sign() is none and (world.lens.center, world.lens.span) == before

  draw(edit world, [vec2(0.9, 0.1)])
  parts = world.sketched_sign()?.parts else never
  expect parts[..3] == world.layout.parts and parts[3..].map(part => part.gas) == [:krypton]
}
