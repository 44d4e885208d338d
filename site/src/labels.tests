import ./helpers/geometry { are_clear }
import ./helpers/samples { alone }
import ./helpers/windows { AnyWindow }
import ./helpers/worlds { run }
import ./world { World }

fn labeled(world: World) -> List<Text> { world.labels().map(label => Text(label.electrode.label)) }

test "at Bands or closer an electrode that's in view is labeled, and from Sign neither is" {
  stage = each(windows.desk, windows.phone)
  scale: F32 = each(1, 2.5, 99)
  var world = World(alone(samples.straight(300)))
  world.resize(stage)
  world.lens.zoom(scale, vec2(0.5, 0.5))
  for (along, expected) in [(0, "Cathode"), (150, ""), (300, "Anode")] {
    world.aim_lens(vec2(F32(along), 0))
    run(edit world, 120, pace: :paused)
    expect labeled(world).join(" ") == expected
  }

  world.magnify(:sign)
  run(edit world, 120, pace: :paused)
  expect labeled(world).is_empty()
}

test "the electrodes at both ends of a link have labels, which keep apart" {
  var world = World(samples.sign_of([
    samples.part([vec2(0, 0), vec2(100, 0)]),
    samples.part([vec2(110, 0), vec2(210, 0)]),
  ]))

  world.lens.look_at(vec2(105, 0))
  run(edit world, 120, pace: :paused)
  [one, other] = world.labels() else panic("there aren't two labels")
  expect labeled(world) == ["Anode", "Cathode"] and (one.tube, other.tube) == (0, 1)
  expect Stage { panels: [one.box] }.is_clear(other.box)
}

test "two electrodes in one place each have a label, and one behind a panel has none" {
  var world = World(alone(samples.bent([vec2(0, 0), vec2(200, 0), vec2(0, 0)])))
  world.aim_lens(vec2(0, 0))
  run(edit world, 120, pace: :paused)
  [one, other] = world.labels() else panic("there aren't two labels")
  expect Stage { panels: [one.box] }.is_clear(other.box)

  world.resize(Stage { panels: [Box { low: Vec2.zero(), high: vec2(350, 600) }] })
  expect labeled(world).is_empty()
}

test "an electrode that only shows in the gap under the controls has no label" {
  var world = World(alone(samples.straight(300)))
  world.resize(windows.desk)
  world.lens.look_at(vec2(-7, -36.6))
  run(edit world, 120, pace: :paused)
  expect labeled(world).is_empty()
}

test "an electrode that shows on each side of the controls is labeled on one side" {
  var world = World(alone(samples.straight(300)))
  world.resize(Stage {
    size: vec2(900, 600),
    panels: [Box { low: vec2(200, 300), high: vec2(700, 600) }],
  })

  world.lens.zoom(6, vec2(0.5, 0.5))
  world.lens.look_at(vec2(-7, -11))
  run(edit world, 120, pace: :paused)
  [label] = world.labels() else panic("there isn't one label")
  expect label.box.low.y > 500
}

test "wherever the lens is, a label is in sight, and by an electrode that's in sight" (
  window: AnyWindow,
  offset: (i8, i8),
  zoom: u8,
) {
  stage = window.stage()
  var world = World(alone(samples.straight(300)))
  world.resize(stage)
  world.lens.zoom(1 + F32(zoom) / 40, vec2(0.5, 0.5))
  world.lens.look_at(vec2(F32(offset.0), F32(offset.1)) / 4)
  run(edit world, 120, pace: :paused)

  // The cathode's metal is 21 long and 14 wide.
  camera = world.lens.camera()
  scale = stage.size.x / camera.size.x
  core = List.filled_by(15, step => (vec2(-F32(step), 0) - camera.top_left) * scale)
  if core.any(pixel => are_clear(stage, [pixel], Vec2.zero(), 13)) {
    expect labeled(world) == ["Cathode"]
  }

  for label in world.labels() {
    corners = [
      label.box.low,
      label.box.high,
      vec2(label.box.low.x, label.box.high.y),
      vec2(label.box.high.x, label.box.low.y),
    ]
    expect are_clear(stage, corners, Vec2.zero(), 1)

    // If the electrode shows in a gap that's too narrow for its label, that's just past the panel.
    detour = stage.panels.map(panel => panel.high.y - panel.low.y).max() else never
    middle = label.box.low.mix(label.box.high, 0.5)
    expect core.any(pixel => (pixel - middle).length() < 8 * scale + 60 + detour)
  }
}
