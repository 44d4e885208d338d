// The sign stays in sight while a tube is added to it.
import test_tabs { css, wait }
import ../helpers/pictures { Area, clear_sign, colors_in, is_argon, is_neon, watch }
import ../helpers/reading { holds, panel_boxes, window_sizes }
import ../helpers/visiting { large_view, open_page, press_keys, tab_to }

with test_tabs

test "in a small window, the keyboard's advice doesn't cover the sign, before a line or during it" {
  set_time_limit(20m)
  (width, height, shape) = each((480, 320, "Open"), (320, 500, "Martini"))
  tab = open_page(width: width, height: height)
  tab.type("Shape", shape)
  wait(3s)
  tab.click("Pause")
  tab.press_in("Add a tube", "enter")
  wait(100ms)
  tab_to(tab, large_view(), key: "shift+tab")
  tab.press("right")
  watch(tab, 100ms)
  _ = clear_sign(tab)
  left_of_line = Area { left: 0, top: 0, right: width / 2 - 30, bottom: height - 1, spacing: 8 }
  before = colors_in(tab, large_view(), left_of_line)
  expect before.any(color => is_neon(color) or is_argon(color))

  press_keys(tab, "enter right right")
  watch(tab, 100ms)
  _ = clear_sign(tab)
  expect colors_in(tab, large_view(), left_of_line) == before
  expect tab.has_text(css("header"), "Arrows move the torch")
}

// The wall can't move during a line, or from under tubes that were drawn on it. So the room that's
// made for the sign has to last, whichever hand takes over.
test "once room has been made for a line, no panel grows, for the keys or for the pointer" {
  set_time_limit(20m)
  tab = open_page(gpu: :missing, has_touch: each(false, true))
  tab.type("Shape", "Straight")
  for (width, height) in window_sizes {
    tab.resize(width, height)
    tab.click("Add a tube")
    expect tab.has_text(css("header"), "let go to light it")
    at_first = panel_boxes(tab)
    for key in ["enter", "left", "left", "left", "left", "left", "left", "up"] {
      tab.press_in(large_view(), key)
      expect tab.has_text(css("header"), "Arrows") and tab.has_text(css("header"), "Glass left")
      for index, panel in panel_boxes(tab) { expect holds(at_first[index], panel) }
    }

    tab.click("Stop bending")
  }
}
