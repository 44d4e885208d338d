// Where the flame is, and where the keys' line goes. An arrow moves it 50 pixels across, or 32
// down.
import test_tabs { BrowserTab, css, wait }
import ../viewing { large_view, watch }
import ./building { open_desk }

with test_tabs

fn press_all(tab: BrowserTab, keys: Str) {
  for key in keys.words() { tab.press(key) }
}

fn shows_flame_at(tab: BrowserTab, x: F64, y: F64) -> Bool {
  watch(tab, 100ms)
  color = tab.color_at(large_view(), x, y)
  color.b > 200
}

// Whether there's hot glass from one height to another, and none beyond.
fn shows_glass(tab: BrowserTab, x: F64, top: F64, bottom: F64) -> Bool {
  watch(tab, 100ms)
  reds = [top - 6.0, top + 6.0, bottom - 6.0, bottom + 6.0].map(
    y => tab.color_at(large_view(), x + 7.0, y).r
  )
  reds.map(red => red > 150) == [false, true, true, false]
}

test "Enter begins a line at the flame, after a line that was too short or a move of the mouse" {
  set_time_limit(20m)
  tab = open_desk()
  tab.click("Bend a tube")
  tab.focus(large_view())
  press_all(tab, "left left left left up up up up enter down enter")
  expect tab.is_visible("That's too short for a tube. Try a longer line.")
  expect shows_flame_at(tab, 300.0, 224.0) and not shows_flame_at(tab, 500.0, 320.0)
  press_all(tab, "enter down down down down")
  expect shows_glass(tab, 300.0, 224.0, 352.0)

  for button in ["Stop bending", "Bend a tube"] { tab.click(button) }
  tab.focus(large_view())
  tab.point_at(large_view(), 600.0, 200.0)
  press_all(tab, "enter down down down down")
  expect shows_glass(tab, 600.0, 200.0, 328.0)
}
