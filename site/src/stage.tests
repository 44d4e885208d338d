import ./helpers/geometry { are_clear, glass_radius, middle_of_glass }
import ./helpers/samples { alone }
import ./helpers/windows { AnyWindow }
import ./helpers/worlds { Scribble, hairpin, run }
import ./tube/bending
import ./tube/signs { Sign }
import ./world { World }

// After three seconds all of the glass is in sight. If it were a twentieth larger, with 12 pixels
// to spare, there'd be no place for it.
fn expect_fitted(edit world: World, stage: Stage) {
  run(edit world, 180, pace: :paused)
  camera = world.lens.camera()
  scale = stage.size.x / camera.size.x
  middles = world.layout.parts.flat_map(part => middle_of_glass(part.shape))
  pixels = middles.map(point => (point - camera.top_left) * scale)
  expect are_clear(stage, pixels, Vec2.zero(), glass_radius * scale)
  expect world.lens.magnification() == :sign

  larger = pixels.map(pixel => (pixel - pixels[0]) * 1.05)
  for y in 0..=60 {
    for x in 0..=60 {
      shift = stage.size * vec2(F32(x), F32(y)) / 60
      expect not are_clear(stage, larger, shift, glass_radius * scale * 1.05 + 12)
    }
  }
}

test "any tube in any window is all in sight, as large as can be, and again in another window" (
  scribble: Scribble,
  stretch: u8,
  first: AnyWindow,
  second: AnyWindow,
) {
  set_time_limit(5m)
  line = scribble.map(((x, y)) => vec2(F32(x), F32(y)) * (1 + F32(stretch) / 32))
  var world = World(alone(samples.straight(100)))
  world.resize(first.stage())
  world.hang(alone(bending.bend(line) else samples.straight(64)))
  expect_fitted(edit world, first.stage())
  world.resize(second.stage())
  expect_fitted(edit world, second.stage())
}

test "each ready-made sign is fitted when Sign is chosen, and so is the longest tube" {
  set_time_limit(5m)
  glass = each(Sign.all.map(sign => sign.layout(:neon)) + [alone(samples.straight(2400))])
  stage = each(windows.desk, windows.phone)
  var world = World(glass)
  world.resize(stage)
  world.magnify(:sign)
  expect_fitted(edit world, stage)
}

test "a sign of several tubes is fitted as a whole" (window: AnyWindow) {
  set_time_limit(5m)
  var world = World(samples.rows([(64, :neon), (400, :neon), (100, :neon)]))
  world.resize(window.stage())
  world.magnify(:sign)
  expect_fitted(edit world, window.stage())
}

type Nudge = drag | zoom | aim | bands

test "once the lens has been moved, a new window leaves it where it was put" (
  nudge: Nudge,
  window: AnyWindow,
) {
  var world = World(alone(hairpin))
  world.resize(windows.desk)
  world.magnify(:sign)
  match nudge {
    :drag => world.lens.drag(vec2(0.05, 0.02))
    :zoom => world.lens.zoom(0.8, vec2(0.3, 0.6))
    :aim => world.aim_lens(vec2(0, 50))
    :bands => world.magnify(:bands)
  }

  var undisturbed = copy world
  world.resize(window.stage())
  run(edit world, 60, pace: :paused)
  run(edit undisturbed, 60, pace: :paused)
  expect (world.lens.center, world.lens.span) == (undisturbed.lens.center, undisturbed.lens.span)
}

test "zooming out from the longest sign on a phone doesn't bring it closer" {
  var world = World(alone(samples.straight(2400)))
  world.resize(windows.phone)
  world.magnify(:sign)
  world.lens.zoom(0.9, vec2(0.5, 0.5))
  run(edit world, 180, pace: :paused)
  expect world.lens.span > 2400
}

test "if the panels leave no room at all, the sign still fills the window" {
  var world = World(alone(hairpin))
  size = each(vec2(200, 100), vec2(1, 1))
  world.resize(Stage { size, panels: [Box { low: Vec2.zero(), high: size }] })
  world.magnify(:sign)
  run(edit world, 180, pace: :paused)
  expect 130 < world.lens.span < 200 and (world.lens.center - vec2(12, 40)).length() < 10
}
