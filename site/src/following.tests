// Where the ring around the followed electron comes to rest.
import shading { Vec2, direction, vec2 }
import test_tabs { BrowserTab, TestColor, open_blank_tab, wait }
import ./stage { Box, Stage }
import ./viewing { large_view, panel_boxes, watch }

fn open_window(width: Int, height: Int, has_touch: Bool) -> BrowserTab {
  tab = open_blank_tab()
  if has_touch { tab.add_touch_screen() }
  tab.add_gpu()
  tab.resize(width, height)
  tab.set_frame_rate(30)
  tab.visit("/")
  tab.set_gpu_drawing(false)
  wait(100ms)
  tab
}

fn stage_of(tab: BrowserTab) -> Stage {
  window = tab.bounding_box(large_view())
  Stage {
    size: vec2(F32(window.width), F32(window.height)),
    panels: panel_boxes(tab).map(box => Box {
      low: vec2(F32(box.x), F32(box.y)),
      high: vec2(F32(box.x + box.width), F32(box.y + box.height)),
    }),
  }
}

// The window's shorter side shows 24 units of the wall.
fn pixels_per_unit(stage: Stage) -> F32 { min(stage.size.x, stage.size.y) / 24 }

// How far a pixel is from the nearest panel or edge of the window.
fn room_at(stage: Stage, pixel: Vec2) -> F32 {
  edges = [pixel.x, pixel.y, stage.size.x - pixel.x, stage.size.y - pixel.y]
  panels = stage.panels.map(panel => (pixel.max(panel.low).min(panel.high) - pixel).length())
  (edges + panels).min() else never
}

// This takes in the ring's dark border.
fn ring_radius(stage: Stage) -> F32 { 1.887 * pixels_per_unit(stage) }

// ## On the page

// The ring's blue when it's filled, and its three colors when they aren't.
fn is_ring(color: TestColor) -> Bool {
  [(140, 230, 246), (32, 75, 94), (127, 37, 16), (92, 43, 88)].any(
    ((r, g, b)) => (color.r - r).abs() + (color.g - g).abs() + (color.b - b).abs() < 12
  )
}

// The middle of the circle that has the most of the ring's colors on it, among the pixels that are
// in sight within `reach` of the window's middle. They have to go all the way round.
fn find_ring(tab: BrowserTab, stage: Stage, reach: Int) -> Vec2 {
  var found = List<Vec2>()
  for down in -reach..reach by 2 {
    for across in -reach..reach by 2 {
      pixel = stage.size / 2 + vec2(F32(across), F32(down)) + 0.5
      if room_at(stage, pixel) <= 0 { continue }
      color = tab.color_at(large_view(), F64(pixel.x), F64(pixel.y))
      expect color.a == 255
      if is_ring(color) { found.push(pixel) }
    }
  }

  radius = 1.7 * pixels_per_unit(stage)
  spokes = List.filled_by(63, step => direction(F32(step) / 10) * radius)
  middles = found.flat_map(pixel => spokes.map(spoke => pixel + spoke))
  best =
    middles.max_by(middle => found.count(pixel => ((pixel - middle).length() - radius).abs() < 1.2))
  middle = best else panic("none of the ring is in sight")
  expect spokes.all(spoke => found.any(pixel => (pixel - middle - spoke).length() < radius / 2))
  middle
}

fn follow_and_pause(tab: BrowserTab) {
  tab.tap("One electron")
  wait(3s)
  tab.tap("Pause")
  watch(tab, 2s)
}

test "on a phone, all of the ring is in sight" with test_tabs {
  set_time_limit(20m)
  (width, height) = each((740, 280), (568, 270), (480, 320), (320, 500))
  tab = open_window(width, height, true)
  follow_and_pause(tab)
  stage = stage_of(tab)
  expect room_at(stage, find_ring(tab, stage, 100)) > ring_radius(stage)
}

test "on a desk, the ring is around the window's middle" with test_tabs {
  set_time_limit(20m)
  tab = open_window(1000, 640, true)
  tab.tap("Key")
  follow_and_pause(tab)
  expect (find_ring(tab, stage_of(tab), 60) - vec2(500, 320)).length() < 3
}
