// Where the ring around the followed electron comes to rest.
import shading { Vec2, direction, vec2 }
import test_tabs { BrowserTab, TestColor, css, wait }
import ./helpers/pictures { watch }
import ./helpers/reading { panel_boxes }
import ./helpers/samples
import ./helpers/visiting { hang_eight_tubes, large_view, open_page }
import ./helpers/windows { AnyWindow }
import ./motion/dials { Dials }
import ./stage { Box, Stage }
import ./world { World }

fn stage_of(tab: BrowserTab) -> Stage {
  window = tab.bounding_box(large_view())
  Stage {
    size: vec2(F32(window.width), F32(window.height)),
    panels: panel_boxes(tab).map(box => Box {
      low: vec2(F32(box.x), F32(box.y)),
      high: vec2(F32(box.x + box.width), F32(box.y + box.height)),
    }),
  }
}

// The window's shorter side shows 24 units of the wall.
fn pixels_per_unit(stage: Stage) -> F32 { min(stage.size.x, stage.size.y) / 24 }

// How far a pixel is from the nearest panel or edge of the window.
fn room_at(stage: Stage, pixel: Vec2) -> F32 {
  edges = [pixel.x, pixel.y, stage.size.x - pixel.x, stage.size.y - pixel.y]
  panels = stage.panels.map(panel => (pixel.max(panel.low).min(panel.high) - pixel).length())
  (edges + panels).min() else never
}

// This takes in the ring's dark border.
fn ring_radius(stage: Stage) -> F32 { 1.887 * pixels_per_unit(stage) }

// ## On the page

// The ring's blue when it's filled, and its three colors when they aren't.
fn is_ring(color: TestColor) -> Bool {
  [(140, 230, 246), (32, 75, 94), (127, 37, 16), (92, 43, 88)].any(
    ((r, g, b)) => (color.r - r).abs() + (color.g - g).abs() + (color.b - b).abs() < 12
  )
}

// The middle of the circle that has the most of the ring's colors on it, among the pixels that are
// in sight within `reach` of the window's middle. They have to go all the way round.
fn find_ring(tab: BrowserTab, stage: Stage, reach: Int) -> Vec2 {
  var found = List<Vec2>()
  for down in -reach..reach by 2 {
    for across in -reach..reach by 2 {
      pixel = stage.size / 2 + vec2(F32(across), F32(down)) + 0.5
      if room_at(stage, pixel) <= 0 { continue }
      color = tab.color_at(large_view(), F64(pixel.x), F64(pixel.y))
      expect color.a == 255
      if is_ring(color) { found.push(pixel) }
    }
  }

  radius = 1.7 * pixels_per_unit(stage)
  spokes = List.filled_by(63, step => direction(F32(step) / 10) * radius)
  middles = found.flat_map(pixel => spokes.map(spoke => pixel + spoke))
  best =
    middles.max_by(middle => found.count(pixel => ((pixel - middle).length() - radius).abs() < 1.2))
  middle = best else panic("none of the ring is in sight")
  expect spokes.all(spoke => found.any(pixel => (pixel - middle - spoke).length() < radius / 2))
  middle
}

fn follow_and_pause(tab: BrowserTab) {
  tab.tap("One electron")
  wait(3s)
  tab.tap("Pause")
  watch(tab, 2s)
}

test "on a phone, all of the ring is in sight" with test_tabs {
  set_time_limit(20m)
  (width, height) = each((740, 280), (568, 270), (480, 320), (320, 500))
  tab = open_page(width: width, height: height, has_touch: true)
  follow_and_pause(tab)
  stage = stage_of(tab)
  expect room_at(stage, find_ring(tab, stage, 100)) > ring_radius(stage)
}

test "on a desk, the ring is around the window's middle" with test_tabs {
  set_time_limit(20m)
  tab = open_page(has_touch: true)
  tab.tap("Key")
  follow_and_pause(tab)
  expect (find_ring(tab, stage_of(tab), 60) - vec2(500, 320)).length() < 3
}

// ## In any window

// The sign is as small as can be, so that the lens is always near the edge of where it may go.
fn following(steps: Int) -> World {
  var world = World(samples.alone(samples.straight(64)))
  for _ in 0..120 { world.step(Dials {}, :normal) }
  world.magnify(:electron)
  for _ in 0..steps { world.step(Dials {}, :normal) }
  world
}

// The pixel where the electron comes to rest.
fn held_at(edit world: World, stage: Stage) -> Vec2 {
  world.resize(stage)
  for _ in 0..120 { world.step(Dials {}, :paused) }
  camera = world.lens.camera()
  point = world.discharge().tube.point_at(world.followed()?.at else never)
  (point - camera.top_left) / camera.size * stage.size
}

fn expect_in_sight(edit world: World, stage: Stage) {
  (pixel, middle) = (held_at(edit world, stage), stage.size / 2)
  expect room_at(stage, pixel) >= ring_radius(stage) - 0.1
  if room_at(stage, middle) > ring_radius(stage) + 0.1 { expect (pixel - middle).length() < 0.1 }
}

test "wherever the panels are, the ring is clear of them, and in the middle if there's room" (
  window: AnyWindow,
  controls_top: u8,
  steps: u8,
) {
  set_time_limit(5m)
  var stage = window.stage(), world = following(Int(steps))
  stage.panels[2].low.y = stage.size.y * (0.25 + F32(controls_top) / 512)
  grid = List.filled_by(40 * 40, index => stage.size * vec2(F32(index % 40), F32(index / 40)) / 40)

  // A gap has to be wide enough for the square around the ring.
  if grid.any(pixel => room_at(stage, pixel) > 1.5 * ring_radius(stage)) {
    expect_in_sight(edit world, stage)
  }
}

test "the page's own panels leave room for the ring, from the smallest windows up" with test_tabs {
  set_time_limit(20m)
  tab = open_page(width: 390, height: 780, has_touch: each(false, true))
  tab.set_frame_rate(4)

  // With the key folded, this is the heading at its largest.
  is_busy = each(false, true)
  if is_busy { hang_eight_tubes(tab) }
  tab.click("One electron")
  if is_busy { tab.press_in(large_view(), "enter") }
  wait(500ms)
  expect tab.has_text(css("header"), "This electron has")

  var world = following(30)
  for width in [320, 351, 380, 420, 480, 500, 568, 640, 701, 881, 1101] {
    for height in [270, 320, 361, 380, 420, 481, 500, 560] {
      if height < 500 and width < 480 or height < 320 and width < 568 { continue }
      tab.resize(width, height)
      expect_in_sight(edit world, stage_of(tab))
    }
  }
}
