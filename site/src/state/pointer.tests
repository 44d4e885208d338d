import test_tabs { BrowserTab, css }
import ../helpers/pictures { Area, colors_in, is_neon, watch }
import ../helpers/visiting { draw, large_view, open_straight_tube }

with test_tabs

// The whole straight tube runs along y = 392 in the large view, from its cathode at x = 68. Its
// light is measured in green, since red is at its limit wherever the glow is bright.
fn light_along(tab: BrowserTab, y: Int) -> Int {
  row = Area { left: 370, top: y, right: 540, bottom: y, spacing: 5 }
  colors_in(tab, large_view(), row).sum(color => color.g)
}

test "the magnet follows the pointer and pushes the glow to a wall, and a click flips it" {
  set_time_limit(20m)
  tab = open_straight_tube()
  tab.point_at(large_view(), 450.0, 340.0)
  watch(tab, 7s)
  north = tab.color_at(large_view(), 437.0, 342.0)
  expect north.r > 190 and north.b < 110
  expect light_along(tab, 408) > light_along(tab, 376) * 3 / 2

  tab.pointer_down()
  tab.pointer_up()
  watch(tab, 5s)
  south = tab.color_at(large_view(), 437.0, 342.0)
  expect south.b > 190 and south.r < 110
  expect light_along(tab, 376) > light_along(tab, 408) * 3 / 2
}

test "a drag moves the sign, but one finger only carries the magnet" {
  set_time_limit(20m)
  tab = open_straight_tube()
  watch(tab, 3s)
  row = Area { left: 175, top: 392, right: 350, bottom: 392, spacing: 8 }
  tab.finger_down(large_view(), 600.0, 350.0)
  tab.finger_move(large_view(), 600.0, 450.0)
  tab.finger_up()
  watch(tab, 100ms)
  expect colors_in(tab, large_view(), row).any(is_neon)

  draw(tab, [(600, 350), (600, 450)])
  watch(tab, 100ms)
  expect not colors_in(tab, large_view(), row).any(is_neon)
  expect colors_in(tab, large_view(), Area { ..row, top: 492, bottom: 492 }).any(is_neon)
}

test "the wheel zooms in, and the buttons show how far" {
  set_time_limit(20m)
  tab = open_straight_tube()
  expect tab.attribute("Sign", "aria-pressed") == "true"
  expect tab.has_text(css("header"), "to look inside the tube")
  for _ in 0..20 { tab.scroll_by(large_view(), 0.0, -300.0) }
  expect tab.attribute("Atoms", "aria-pressed") == "true"
  expect tab.has_text(css("header"), "a click flips it")
}
