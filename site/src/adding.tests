// Where the lens stands while a tube is added, and what the line makes.
import shading { Vec2, vec2 }
import ./helpers/geometry { are_clear, glass_radius, middle_of_glass }
import ./helpers/windows { AnyWindow }
import ./helpers/worlds { run, sketch_line }
import ./lens { Magnification }
import ./stage { Stage }
import ./tube/signs { Sign }
import ./world { World }

fn expect_room_to_add(world: World, stage: Stage) {
  camera = world.lens.camera()
  scale = stage.size.x / camera.size.x
  middles = world.layout.parts.flat_map(part => middle_of_glass(part.shape))
  pixels = middles.map(point => (point - camera.top_left) * scale)
  expect are_clear(stage, pixels, Vec2.zero(), (glass_radius + 48) * scale)
  expect world.lens.span >= 519.9
}

test "a sign that's added to is all in sight with room around it, and again in another window" (
  sign: Sign,
  level: Magnification,
  first: AnyWindow,
  second: AnyWindow,
) {
  set_time_limit(5m)
  var world = World(sign.layout(:neon))
  world.resize(first.stage())
  world.magnify(level)
  world.start_addition(none)
  expect_room_to_add(world, first.stage())
  world.resize(second.stage())
  if second.stage().size != first.stage().size { expect_room_to_add(world, second.stage()) }
}

test "however the panels change before a line, the sign has room, unless it's where it was drawn" (
  sign: Sign,
  first: AnyWindow,
  second: AnyWindow,
) {
  set_time_limit(5m)
  changed = AnyWindow { ..second, size: first.size }.stage()
  var world = World(sign.layout(:neon))
  world.resize(first.stage())
  world.start_addition(none)
  (bench, drawn_through) = (world.lens.bench(), world.lens.camera())
  world.resize(changed)
  expect_room_to_add(world, changed)

  // Nor does the wall move once the line has begun.
  sketch_line(edit world, [vec2(0.5, 0.5)])
  begun = world.lens.camera()
  world.resize(first.stage())
  expect world.lens.camera() == begun
  world.wipe_line()
  expect_room_to_add(world, first.stage())

  world.start_addition(bench)
  world.resize(changed)
  expect world.lens.camera() == drawn_through
}

test "tubes that were just drawn are where they were drawn, unless the window has changed" {
  var world = World(Sign.heart.layout(:argon))
  world.resize(windows.desk)
  if each(false, true) { world.start_new_sign() } else { world.start_addition(none) }
  sketch_line(edit world, [vec2(0.4, 0.1), vec2(0.4, 0.6)])
  (bench, drawn_through) = (world.lens.bench(), world.lens.camera())
  world.hang(world.sketched_sign() else never)
  run(edit world, 60, pace: :paused)
  expect world.lens.camera() != drawn_through

  world.start_addition(bench)
  expect world.lens.camera() == drawn_through
  world.stop_bending()
  world.resize(windows.phone)
  world.start_addition(bench)
  expect_room_to_add(world, windows.phone)
}

test "an added tube goes last with the chosen tube's gas, and a new window doesn't move its line" {
  var world = World(Sign.martini.layout(:neon))
  world.choose(1)
  world.start_addition(none)
  sketch_line(edit world, [vec2(0.1, 0.1)])
  before = (world.lens.center, world.lens.span)
  world.resize(windows.phone)
  expect world.sketched_sign() is none and (world.lens.center, world.lens.span) == before

  sketch_line(edit world, [vec2(0.9, 0.1)])
  parts = world.sketched_sign()?.parts else never
  expect parts[..3] == world.layout.parts and parts[3..].map(part => part.gas) == [:krypton]
}
