import test_tabs { css, wait }
import ../helpers/pictures { Area, colors_in, is_neon, watch }
import ../helpers/visiting { large_view, open_straight_tube, press_keys }

with test_tabs

test "the keys do all else that the pointer does: they hold the magnet, flip it, move and zoom" {
  set_time_limit(20m)
  tab = open_straight_tube()
  expect not tab.has_text(css("header"), "Arrows")
  tab.press_in("Key", "shift+tab")
  expect tab.has_text(css("header"), "Arrows")

  // The magnet is held in the middle of the view, and this is a pixel of its left arm.
  tab.press("enter")
  watch(tab, 3s)
  north = tab.color_at(large_view(), 437.0, 302.0)
  expect north.r > 190 and north.b < 110
  tab.press("space")
  wait(70ms)
  expect tab.color_at(large_view(), 437.0, 302.0).b > 190
  tab.press("escape")
  wait(70ms)
  expect tab.color_at(large_view(), 437.0, 302.0).b < 110

  // Looking up by two tenths of the view brings the sign down by 120 pixels.
  row = Area { left: 175, top: 392, right: 350, bottom: 392, spacing: 8 }
  expect colors_in(tab, large_view(), row).any(is_neon)
  press_keys(tab, "up", times: 2)
  wait(70ms)
  expect not colors_in(tab, large_view(), row).any(is_neon)
  expect colors_in(tab, large_view(), Area { ..row, top: 512, bottom: 512 }).any(is_neon)

  tab.set_gpu_drawing(false)
  press_keys(tab, "+", times: 20)
  expect tab.attribute("Atoms", "aria-pressed") == "true"
  press_keys(tab, "-", times: 20)
  expect tab.attribute("Sign", "aria-pressed") == "true"
}
