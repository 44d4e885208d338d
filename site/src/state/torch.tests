import json
import shading { Vec2, vec2 }
import test_tabs { BrowserTab, css, open_tab, wait }
import ../helpers/pictures { Area, colors_in, is_neon, watch }
import ../helpers/reading { magnification, saved, volts }
import ../helpers/visiting {
  draw, large_view, open_page, open_straight_tube, open_workbench, press_keys, small_view,
  trace_line,
}
import ../tube/pattern { Pattern }

with test_tabs

// ## By a pointer

test "a line that's drawn becomes hot glass, and then the sign" {
  set_time_limit(20m)
  tab = open_straight_tube()
  tab.click("Bend a tube")
  wait(1s)
  trace_line(tab, [(340, 100), (340, 400), (600, 400)])
  watch(tab, 100ms)
  expect is_neon(tab.color_at(large_view(), 560.0, 404.0))
  expect not is_neon(tab.color_at(large_view(), 343.0, 150.0))
  flame = tab.color_at(large_view(), 600.0, 380.0)
  expect flame.r > 150 and flame.b > 150
  expect tab.has_text(css("header"), "Glass left: 80%")

  // The small view has an L, with nothing in its middle.
  tab.pointer_up()
  watch(tab, 5s)
  expect tab.value("Shape") == "" and not tab.has_text(css("header"), "Glass left")
  expect colors_in(tab, small_view(), Area {
    left: 58,
    top: 40,
    right: 58,
    bottom: 150,
    spacing: 5,
  }).any(is_neon)

  expect colors_in(tab, small_view(), Area {
    left: 70,
    top: 166,
    right: 170,
    bottom: 166,
    spacing: 5,
  }).any(is_neon)

  expect not is_neon(tab.color_at(small_view(), 119.0, 95.0))
}

test "a line that's too short is refused, and Escape goes back to the old sign" {
  set_time_limit(20m)
  tab = open_straight_tube()
  tab.click("Bend a tube")
  wait(1s)
  draw(tab, [(400, 300), (430, 300)])
  expect tab.is_visible("That's too short for a tube. Try a longer line.")
  expect tab.has_text(css("header"), "Glass left: 100%")

  tab.press("escape")
  expect tab.value("Shape") == "straight" and not tab.has_text(css("header"), "Glass left")
}

test "a touch that's canceled leaves no glass, and the next one starts afresh" {
  set_time_limit(20m)
  tab = open_straight_tube()
  tab.click("Bend a tube")
  wait(1s)
  tab.finger_down(large_view(), 340.0, 100.0)
  tab.finger_move(large_view(), 340.0, 400.0)
  expect tab.has_text(css("header"), "Glass left: 90%")

  tab.cancel_touch()
  expect tab.has_text(css("header"), "Glass left: 100%") and tab.value("Shape") == "straight"

  tab.finger_down(large_view(), 600.0, 100.0, finger: 2)
  tab.finger_move(large_view(), 600.0, 400.0, finger: 2)
  expect tab.has_text(css("header"), "Glass left: 90%")
  tab.finger_up(finger: 2)
  expect tab.value("Shape") == ""
}

test "a palm that brushes the screen doesn't end the line" {
  set_time_limit(2m)
  tab = open_workbench()
  tab.finger_down(large_view(), 340.0, 100.0)
  tab.finger_move(large_view(), 340.0, 400.0)
  tab.finger_down(large_view(), 600.0, 400.0, finger: 2)
  tab.finger_up(finger: 2)
  expect tab.has_text(css("header"), "Glass left: 90%") and tab.value("Shape") == "cocktail"
}

test "a palm on the small view doesn't end the line either" {
  set_time_limit(2m)
  tab = open_workbench()
  tab.finger_down(large_view(), 340.0, 100.0)
  tab.finger_move(large_view(), 340.0, 400.0)
  tab.finger_down(small_view(), 100.0, 100.0, finger: 2)
  tab.finger_up(finger: 2)
  expect tab.has_text(css("header"), "Glass left: 90%")
}

// Draws a U in three legs, while a second finger is down and wandering during some of them. Returns
// the advice after each leg, and then the new tube's voltage, which shows its length.
fn draw_u(tab: BrowserTab, first_touched: Int, last_touched: Int) -> List<Text> {
  var seen = List<Text>()
  tab.finger_down(large_view(), 340.0, 100.0)
  for leg, (x, y) in [(340.0, 400.0), (600.0, 400.0), (600.0, 100.0)] {
    if leg == first_touched { tab.finger_down(large_view(), 100.0, 400.0, finger: 2) }
    tab.finger_move(large_view(), x, y)
    if first_touched <= leg <= last_touched { tab.finger_move(large_view(), y, 250.0, finger: 2) }
    if leg == last_touched { tab.finger_up(finger: 2) }
    seen.extend(tab.texts(css("header p")))
  }

  tab.finger_up()
  seen.push("{volts(tab)} V at {tab.value("Pressure")} torr")
  if last_touched == 3 { tab.finger_up(finger: 2) }
  seen
}

test "a second finger makes no difference to a tube, whenever it comes and goes" {
  set_time_limit(20m)
  tab = open_workbench()
  undisturbed = draw_u(tab, -1, -1)
  expect undisturbed[2].ends_with("Glass left: 73%") and tab.value("Shape") == ""
  expect undisturbed[3] == "426 V at 13 torr"
  for first_touched in 0..3 {
    for last_touched in first_touched..=3 {
      tab.type("Shape", "Straight")
      tab.click("Bend a tube")
      expect draw_u(tab, first_touched, last_touched) == undisturbed
    }
  }
}

// ## By the keyboard

test "a tube can be bent with the keys alone" {
  set_time_limit(2m)
  tab = open_tab("/")
  tab.press_in("Bend a tube", "enter")
  tab.press("shift+tab")
  expect tab.is_focused(large_view())

  // The torch only draws once Enter has been pressed, and each arrow moves it 26 units.
  press_keys(tab, "up", times: 5)
  tab.press("enter")
  press_keys(tab, "down", times: 10)
  expect tab.has_text(css("header"), "Glass left: 90%")
  tab.press("enter")
  expect tab.value("Shape") == "" and volts(tab) == 168
}

// From here on the window is 1000 by 640, so an arrow moves the flame 50 pixels across, or 32 down.

fn shows_flame_at(tab: BrowserTab, x: F64, y: F64) -> Bool {
  watch(tab, 100ms)
  color = tab.color_at(large_view(), x, y)
  color.b > 200
}

// Whether there's hot glass from one height to another, and none beyond.
fn shows_glass(tab: BrowserTab, x: F64, top: F64, bottom: F64) -> Bool {
  watch(tab, 100ms)
  reds = [top - 6.0, top + 6.0, bottom - 6.0, bottom + 6.0].map(
    y => tab.color_at(large_view(), x + 7.0, y).r
  )
  reds.map(red => red > 150) == [false, true, true, false]
}

test "Enter begins a line at the flame, after a line that was too short or a move of the mouse" {
  set_time_limit(20m)
  tab = open_page()
  tab.click("Bend a tube")
  tab.focus(large_view())
  press_keys(tab, "left left left left up up up up enter down enter")
  expect tab.is_visible("That's too short for a tube. Try a longer line.")
  expect shows_flame_at(tab, 300.0, 224.0) and not shows_flame_at(tab, 500.0, 320.0)
  press_keys(tab, "enter down down down down")
  expect shows_glass(tab, 300.0, 224.0, 352.0)

  for button in ["Stop bending", "Bend a tube"] { tab.click(button) }
  tab.focus(large_view())
  tab.point_at(large_view(), 600.0, 200.0)
  press_keys(tab, "enter down down down down")
  expect shows_glass(tab, 600.0, 200.0, 328.0)
}

test "Add a tube drops a new sign's unfinished line, and Escape then leaves the sign as it was" {
  set_time_limit(20m)
  tab = open_page()
  start_bending(tab)
  press_keys(tab, "enter down down down down")
  expect tab.has_text(css("header"), "Glass left: 96%")

  tab.click("Add a tube")
  expect tab.has_text(css("header"), "Draw another line")
  expect tab.has_text(css("header"), "Glass left: 38%")
  expect tab.texts(css(".torch")) == ["Bend a tube", "Stop bending"]

  tab.press("escape")
  expect tab.texts(css(".torch")) == ["Bend a tube", "Add a tube"]
  expect tab.value("Shape") == "cocktail" and magnification(tab) == "Sign"
  expect tab.is_disabled("Undo")
}

// ## However the flame got there

const middle = vec2(500, 320)

type Nudge = arrow | mouse | mouse_leaves | focus_leaves | short_by_keys | short_by_mouse

// Returns where the flame is afterward. The mouse goes to `spot`.
fn nudge(tab: BrowserTab, how: Nudge, flame: Vec2?, spot: Vec2) -> Vec2? {
  if how is :mouse | :mouse_leaves | :short_by_mouse {
    tab.point_at(large_view(), F64(spot.x), F64(spot.y))
  }

  match how {
    :arrow => tab.press("left")
    :mouse => {}
    :mouse_leaves => tab.hover("Stop bending")
    :focus_leaves => press_keys(tab, "tab shift+tab")
    :short_by_keys => press_keys(tab, "enter down enter")
    :short_by_mouse => {
      tab.pointer_down()
      tab.pointer_up()
    }
  }

  match how {
    :arrow => (flame else middle) + vec2(-50, 0)
    :short_by_keys => (flame else middle) + vec2(0, 32)
    :mouse | :short_by_mouse => spot
    :mouse_leaves | :focus_leaves => none
  }
}

fn start_bending(tab: BrowserTab) {
  tab.click("Bend a tube")
  tab.focus(large_view())
}

// Goes five arrows down and lights the tube. Returns its line, on the wall.
fn end_by_keys(tab: BrowserTab) -> List<Vec2> {
  press_keys(tab, "down down down down down enter")
  json.decode<Pattern>(saved(tab) else never).strokes[0].marks.map(mark => vec2(mark.x, mark.y))
}

// With no GPU the lens never glides, and the window shows 520 units of the wall each way. This
// returns the tab, and the point on the wall that's in its middle.
fn open_still_wall() -> (BrowserTab, Vec2) {
  tab = open_page(gpu: :missing)
  start_bending(tab)
  tab.press("enter")
  (tab, end_by_keys(tab)[0])
}

fn is_at(point: Vec2, center: Vec2, pixel: Vec2) -> Bool {
  ((point - center) / 520 * vec2(1000, 640) + middle - pixel).length() < 0.1
}

test "the keys' line begins at the flame, or with none, in the window's middle" {
  set_time_limit(20m)
  (tab, center) = open_still_wall()
  for first in Nudge.all {
    for second in Nudge.all {
      start_bending(tab)
      flame = nudge(tab, second, nudge(tab, first, none, vec2(600, 200)), vec2(420, 150))
      tab.press("enter")
      line = end_by_keys(tab)
      start = flame else middle
      expect is_at(line[0], center, start) and is_at(line[5], center, start + vec2(0, 160))
    }
  }
}

test "during a line, arrows go on from the flame, which goes back to the line if it's left" {
  set_time_limit(20m)
  (tab, center) = open_still_wall()
  for how in [Nudge.arrow, Nudge.mouse, Nudge.mouse_leaves, Nudge.focus_leaves] {
    start_bending(tab)
    press_keys(tab, "up enter left")
    end = middle - vec2(50, 32)
    flame = nudge(tab, how, end, vec2(600, 200))
    line = end_by_keys(tab)
    expect is_at(line[line.size - 1], center, (flame else end) + vec2(0, 160))
  }
}
