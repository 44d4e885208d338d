// The sign stays in sight while a tube is added to it.
import test_tabs { css, wait }
import ../fitting { clear_sign }
import ../viewing { Area, colors_in, is_argon, is_neon, large_view, watch }
import ./building { open_desk, tab_to }

with test_tabs

test "in a small window, the keys' advice doesn't cover the sign, before a line or during it" {
  set_time_limit(20m)
  (width, height, shape) = each((480, 320, "Open"), (320, 500, "Martini"))
  tab = open_desk()
  tab.resize(width, height)
  tab.type("Shape", shape)
  wait(3s)
  tab.click("Pause")
  tab.press_in("Add a tube", "enter")
  wait(100ms)
  tab_to(tab, large_view(), key: "shift+tab")
  tab.press("right")
  watch(tab, 100ms)
  _ = clear_sign(tab)
  left_of_line = Area { left: 0, top: 0, right: width / 2 - 30, bottom: height - 1, spacing: 8 }
  before = colors_in(tab, large_view(), left_of_line)
  expect before.any(color => is_neon(color) or is_argon(color))

  for key in ["enter", "right", "right"] { tab.press(key) }
  watch(tab, 100ms)
  _ = clear_sign(tab)
  expect colors_in(tab, large_view(), left_of_line) == before
  expect tab.has_text(css("header"), "Arrows move the torch")
}
