import test_tabs { BrowserTab, css, open_tab, wait }
import ../helpers/pictures { Area, colors_in, is_neon, watch }
import ../helpers/reading { volts }
import ../helpers/visiting {
  draw, large_view, open_straight_tube, open_workbench, press_keys, small_view, trace_line,
}

with test_tabs

// The whole straight tube runs along y = 392 in the large view, from its cathode at x = 68. Its
// light is measured in green, since red is at its limit wherever the glow is bright.
fn light_along(tab: BrowserTab, y: Int) -> Int {
  row = Area { left: 370, top: y, right: 540, bottom: y, spacing: 5 }
  colors_in(tab, large_view(), row).sum(color => color.g)
}

test "the magnet follows the pointer and pushes the glow to a wall, and a click flips it" {
  set_time_limit(20m)
  tab = open_straight_tube()
  tab.point_at(large_view(), 450.0, 340.0)
  watch(tab, 7s)
  north = tab.color_at(large_view(), 437.0, 342.0)
  expect north.r > 190 and north.b < 110
  expect light_along(tab, 408) > light_along(tab, 376) * 3 / 2

  tab.pointer_down()
  tab.pointer_up()
  watch(tab, 5s)
  south = tab.color_at(large_view(), 437.0, 342.0)
  expect south.b > 190 and south.r < 110
  expect light_along(tab, 376) > light_along(tab, 408) * 3 / 2
}

test "a drag moves the sign, but one finger only carries the magnet" {
  set_time_limit(20m)
  tab = open_straight_tube()
  watch(tab, 3s)
  row = Area { left: 175, top: 392, right: 350, bottom: 392, spacing: 8 }
  tab.finger_down(large_view(), 600.0, 350.0)
  tab.finger_move(large_view(), 600.0, 450.0)
  tab.finger_up()
  watch(tab, 100ms)
  expect colors_in(tab, large_view(), row).any(is_neon)

  draw(tab, [(600, 350), (600, 450)])
  watch(tab, 100ms)
  expect not colors_in(tab, large_view(), row).any(is_neon)
  expect colors_in(tab, large_view(), Area { ..row, top: 492, bottom: 492 }).any(is_neon)
}

test "the wheel zooms in, and the buttons show how far" {
  set_time_limit(20m)
  tab = open_straight_tube()
  expect tab.attribute("Sign", "aria-pressed") == "true"
  expect tab.has_text(css("header"), "to look inside the tube")
  for _ in 0..20 { tab.scroll_by(large_view(), 0.0, -300.0) }
  expect tab.attribute("Atoms", "aria-pressed") == "true"
  expect tab.has_text(css("header"), "a click flips it")
}

test "a line that's drawn becomes hot glass, and then the sign" {
  set_time_limit(20m)
  tab = open_straight_tube()
  tab.click("Bend a tube")
  wait(1s)
  trace_line(tab, [(340, 100), (340, 400), (600, 400)])
  watch(tab, 100ms)
  expect is_neon(tab.color_at(large_view(), 560.0, 404.0))
  expect not is_neon(tab.color_at(large_view(), 343.0, 150.0))
  flame = tab.color_at(large_view(), 600.0, 380.0)
  expect flame.r > 150 and flame.b > 150
  expect tab.has_text(css("header"), "Glass left: 80%")

  // The small view has an L, with nothing in its middle.
  tab.pointer_up()
  watch(tab, 5s)
  expect tab.value("Shape") == "" and not tab.has_text(css("header"), "Glass left")
  expect colors_in(tab, small_view(), Area {
    left: 58,
    top: 40,
    right: 58,
    bottom: 150,
    spacing: 5,
  }).any(is_neon)

  expect colors_in(tab, small_view(), Area {
    left: 70,
    top: 166,
    right: 170,
    bottom: 166,
    spacing: 5,
  }).any(is_neon)

  expect not is_neon(tab.color_at(small_view(), 119.0, 95.0))
}

test "a line that's too short is refused, and Escape goes back to the old sign" {
  set_time_limit(20m)
  tab = open_straight_tube()
  tab.click("Bend a tube")
  wait(1s)
  draw(tab, [(400, 300), (430, 300)])
  expect tab.is_visible("That's too short for a tube. Try a longer line.")
  expect tab.has_text(css("header"), "Glass left: 100%")

  tab.press("escape")
  expect tab.value("Shape") == "straight" and not tab.has_text(css("header"), "Glass left")
}

test "a touch that's canceled leaves no glass, and the next one starts afresh" {
  set_time_limit(20m)
  tab = open_straight_tube()
  tab.click("Bend a tube")
  wait(1s)
  tab.finger_down(large_view(), 340.0, 100.0)
  tab.finger_move(large_view(), 340.0, 400.0)
  expect tab.has_text(css("header"), "Glass left: 90%")

  tab.cancel_touch()
  expect tab.has_text(css("header"), "Glass left: 100%") and tab.value("Shape") == "straight"

  tab.finger_down(large_view(), 600.0, 100.0, finger: 2)
  tab.finger_move(large_view(), 600.0, 400.0, finger: 2)
  expect tab.has_text(css("header"), "Glass left: 90%")
  tab.finger_up(finger: 2)
  expect tab.value("Shape") == ""
}

test "a palm that brushes the screen doesn't end the line" {
  set_time_limit(2m)
  tab = open_workbench()
  tab.finger_down(large_view(), 340.0, 100.0)
  tab.finger_move(large_view(), 340.0, 400.0)
  tab.finger_down(large_view(), 600.0, 400.0, finger: 2)
  tab.finger_up(finger: 2)
  expect tab.has_text(css("header"), "Glass left: 90%") and tab.value("Shape") == "cocktail"
}

test "a palm on the small view doesn't end the line either" {
  set_time_limit(2m)
  tab = open_workbench()
  tab.finger_down(large_view(), 340.0, 100.0)
  tab.finger_move(large_view(), 340.0, 400.0)
  tab.finger_down(small_view(), 100.0, 100.0, finger: 2)
  tab.finger_up(finger: 2)
  expect tab.has_text(css("header"), "Glass left: 90%")
}

// Draws a U in three legs, while a second finger is down and wandering during some of them. Returns
// the advice after each leg, and then the new tube's voltage, which shows its length.
fn draw_u(tab: BrowserTab, first_touched: Int, last_touched: Int) -> List<Text> {
  var seen = List<Text>()
  tab.finger_down(large_view(), 340.0, 100.0)
  for leg, (x, y) in [(340.0, 400.0), (600.0, 400.0), (600.0, 100.0)] {
    if leg == first_touched { tab.finger_down(large_view(), 100.0, 400.0, finger: 2) }
    tab.finger_move(large_view(), x, y)
    if first_touched <= leg <= last_touched { tab.finger_move(large_view(), y, 250.0, finger: 2) }
    if leg == last_touched { tab.finger_up(finger: 2) }
    seen.extend(tab.texts(css("header p")))
  }

  tab.finger_up()
  seen.push("{volts(tab)} V at {tab.value("Pressure")} torr")
  if last_touched == 3 { tab.finger_up(finger: 2) }
  seen
}

test "a second finger makes no difference to a tube, whenever it comes and goes" {
  set_time_limit(20m)
  tab = open_workbench()
  undisturbed = draw_u(tab, -1, -1)
  expect undisturbed[2].ends_with("Glass left: 73%") and tab.value("Shape") == ""
  expect undisturbed[3] == "426 V at 13 torr"
  for first_touched in 0..3 {
    for last_touched in first_touched..=3 {
      tab.type("Shape", "Straight")
      tab.click("Bend a tube")
      expect draw_u(tab, first_touched, last_touched) == undisturbed
    }
  }
}

// ## The keyboard

test "a tube can be bent with the keys alone" {
  set_time_limit(2m)
  tab = open_tab("/")
  tab.press_in("Bend a tube", "enter")
  tab.press("shift+tab")
  expect tab.is_focused(large_view())

  // The torch only draws once Enter has been pressed, and each arrow moves it 26 units.
  press_keys(tab, "up", times: 5)
  tab.press("enter")
  press_keys(tab, "down", times: 10)
  expect tab.has_text(css("header"), "Glass left: 90%")
  tab.press("enter")
  expect tab.value("Shape") == "" and volts(tab) == 168
}

test "the keys do all else that the pointer does: they hold the magnet, flip it, move and zoom" {
  set_time_limit(20m)
  tab = open_straight_tube()
  expect not tab.has_text(css("header"), "Arrows")
  tab.press_in("Key", "shift+tab")
  expect tab.has_text(css("header"), "Arrows")

  // The magnet is held in the middle of the view, and this is a pixel of its left arm.
  tab.press("enter")
  watch(tab, 3s)
  north = tab.color_at(large_view(), 437.0, 302.0)
  expect north.r > 190 and north.b < 110
  tab.press("space")
  wait(70ms)
  expect tab.color_at(large_view(), 437.0, 302.0).b > 190
  tab.press("escape")
  wait(70ms)
  expect tab.color_at(large_view(), 437.0, 302.0).b < 110

  // Looking up by two tenths of the view brings the sign down by 120 pixels.
  row = Area { left: 175, top: 392, right: 350, bottom: 392, spacing: 8 }
  expect colors_in(tab, large_view(), row).any(is_neon)
  press_keys(tab, "up", times: 2)
  wait(70ms)
  expect not colors_in(tab, large_view(), row).any(is_neon)
  expect colors_in(tab, large_view(), Area { ..row, top: 512, bottom: 512 }).any(is_neon)

  tab.set_gpu_drawing(false)
  press_keys(tab, "+", times: 20)
  expect tab.attribute("Atoms", "aria-pressed") == "true"
  press_keys(tab, "-", times: 20)
  expect tab.attribute("Sign", "aria-pressed") == "true"
}
