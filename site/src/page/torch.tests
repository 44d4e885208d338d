// Where the flame is, and where the keys' line goes. An arrow moves it 50 pixels across, or 32
// down.
import json
import shading { Vec2, vec2 }
import test_tabs { BrowserTab, css }
import ../helpers/pictures { watch }
import ../helpers/reading { magnification, saved }
import ../helpers/visiting { large_view, open_page, press_keys }
import ../tube/pattern { Pattern }

with test_tabs

fn shows_flame_at(tab: BrowserTab, x: F64, y: F64) -> Bool {
  watch(tab, 100ms)
  color = tab.color_at(large_view(), x, y)
  color.b > 200
}

// Whether there's hot glass from one height to another, and none beyond.
fn shows_glass(tab: BrowserTab, x: F64, top: F64, bottom: F64) -> Bool {
  watch(tab, 100ms)
  reds = [top - 6.0, top + 6.0, bottom - 6.0, bottom + 6.0].map(
    y => tab.color_at(large_view(), x + 7.0, y).r
  )
  reds.map(red => red > 150) == [false, true, true, false]
}

test "Enter begins a line at the flame, after a line that was too short or a move of the mouse" {
  set_time_limit(20m)
  tab = open_page()
  tab.click("Bend a tube")
  tab.focus(large_view())
  press_keys(tab, "left left left left up up up up enter down enter")
  expect tab.is_visible("That's too short for a tube. Try a longer line.")
  expect shows_flame_at(tab, 300.0, 224.0) and not shows_flame_at(tab, 500.0, 320.0)
  press_keys(tab, "enter down down down down")
  expect shows_glass(tab, 300.0, 224.0, 352.0)

  for button in ["Stop bending", "Bend a tube"] { tab.click(button) }
  tab.focus(large_view())
  tab.point_at(large_view(), 600.0, 200.0)
  press_keys(tab, "enter down down down down")
  expect shows_glass(tab, 600.0, 200.0, 328.0)
}

test "Add a tube drops a new sign's unfinished line, and Escape then leaves the sign as it was" {
  set_time_limit(20m)
  tab = open_page()
  start_bending(tab)
  press_keys(tab, "enter down down down down")
  expect tab.has_text(css("header"), "Glass left: 96%")

  tab.click("Add a tube")
  expect tab.has_text(css("header"), "Draw another line")
  expect tab.has_text(css("header"), "Glass left: 38%")
  expect tab.texts(css(".torch")) == ["Bend a tube", "Stop bending"]

  tab.press("escape")
  expect tab.texts(css(".torch")) == ["Bend a tube", "Add a tube"]
  expect tab.value("Shape") == "cocktail" and magnification(tab) == "Sign"
  expect tab.is_disabled("Undo")
}

// ## However the flame got there

const middle = vec2(500, 320)

type Nudge = arrow | mouse | mouse_leaves | focus_leaves | short_by_keys | short_by_mouse

// Returns where the flame is afterward. The mouse goes to `spot`.
fn nudge(tab: BrowserTab, how: Nudge, flame: Vec2?, spot: Vec2) -> Vec2? {
  if how is :mouse | :mouse_leaves | :short_by_mouse {
    tab.point_at(large_view(), F64(spot.x), F64(spot.y))
  }

  match how {
    :arrow => tab.press("left")
    :mouse => {}
    :mouse_leaves => tab.hover("Stop bending")
    :focus_leaves => press_keys(tab, "tab shift+tab")
    :short_by_keys => press_keys(tab, "enter down enter")
    :short_by_mouse => {
      tab.pointer_down()
      tab.pointer_up()
    }
  }

  match how {
    :arrow => (flame else middle) + vec2(-50, 0)
    :short_by_keys => (flame else middle) + vec2(0, 32)
    :mouse | :short_by_mouse => spot
    :mouse_leaves | :focus_leaves => none
  }
}

fn start_bending(tab: BrowserTab) {
  tab.click("Bend a tube")
  tab.focus(large_view())
}

// Goes five arrows down and lights the tube. Returns its line, on the wall.
fn finish_line(tab: BrowserTab) -> List<Vec2> {
  press_keys(tab, "down down down down down enter")
  json.decode<Pattern>(saved(tab) else never).strokes[0].marks.map(mark => vec2(mark.x, mark.y))
}

// With no GPU the lens never glides, and the window shows 520 units of the wall each way. This
// returns the tab, and the point on the wall that's in its middle.
fn open_still_wall() -> (BrowserTab, Vec2) {
  tab = open_page(gpu: :missing)
  start_bending(tab)
  tab.press("enter")
  (tab, finish_line(tab)[0])
}

fn is_at(point: Vec2, center: Vec2, pixel: Vec2) -> Bool {
  ((point - center) / 520 * vec2(1000, 640) + middle - pixel).length() < 0.1
}

test "the keys' line begins at the flame, or with none, in the window's middle" {
  set_time_limit(20m)
  (tab, center) = open_still_wall()
  for first in Nudge.all {
    for second in Nudge.all {
      start_bending(tab)
      flame = nudge(tab, second, nudge(tab, first, none, vec2(600, 200)), vec2(420, 150))
      tab.press("enter")
      line = finish_line(tab)
      start = flame else middle
      expect is_at(line[0], center, start) and is_at(line[5], center, start + vec2(0, 160))
    }
  }
}

test "during a line, arrows go on from the flame, which goes back to the line if it's left" {
  set_time_limit(20m)
  (tab, center) = open_still_wall()
  for how in [Nudge.arrow, Nudge.mouse, Nudge.mouse_leaves, Nudge.focus_leaves] {
    start_bending(tab)
    press_keys(tab, "up enter left")
    end = middle - vec2(50, 32)
    flame = nudge(tab, how, end, vec2(600, 200))
    line = finish_line(tab)
    expect is_at(line[line.size - 1], center, (flame else end) + vec2(0, 160))
  }
}
