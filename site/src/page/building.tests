// Making a sign of several tubes on the page. The window is 1000 by 640.
import test_tabs { BrowserTab, TestColor, css, wait }
import ../helpers/pictures { Area, clear_sign, colors_in, is_argon, is_neon, is_white, watch }
import ../helpers/reading {
  chosen_number, expect_panels_apart, gases, has_run_long, pace, saved, tube_count, volts,
}
import ../helpers/visiting {
  add, bend, click_small_view, draw, large_view, open_page, press_keys, reload, small_view, tab_to,
}

with test_tabs

test "a second tube doubles the voltage, and has its own gas, key and electrons" {
  set_time_limit(20m)
  tab = open_page()
  bend(tab, [(360, 200), (700, 200)])
  single = volts(tab)
  wait(500ms)
  add(tab, [(360, 400), (700, 400)])
  doubled = volts(tab)
  expect single > 100 and (doubled - 2 * single).abs() <= 2
  tab.type("Gas", "Argon")
  expect (100 * volts(tab) - 85 * doubled).abs() <= 200

  tab.click("Bands")
  tab.type("Tube", "Tube 1")
  watch(tab, 3s)
  expect energies(tab) == ["18.7 eV", "21.6 eV"]
  middle = Area { left: 320, top: 320, right: 720, bottom: 320, spacing: 8 }
  expect colors_in(tab, large_view(), middle).count(color => color.r > color.b + 70) > 5

  tab.set_gpu_drawing(false)
  click_small_view(tab, 119, 147)
  expect chosen_number(tab) == 2 and energies(tab) == ["13.1 eV", "15.8 eV"]
  tab.click("One electron")
  watch(tab, 1s)
  expect tab.has_text(css("header"), "This electron has") and chosen_number(tab) == 2

  // The frame in the small view is on the lower tube.
  for (y, has_frame) in [(42, false), (147, true)] {
    row = colors_in(tab, small_view(), Area { left: 0, top: y, right: 237, bottom: y })
    expect row.any(color => is_white(color) and color.r - color.b < 20) == has_frame
  }
}

fn energies(tab: BrowserTab) -> List<Text> {
  tab.texts(css("#key li"))[2..4].map(entry => Text(entry[entry.size - 7..]))
}

test "a short or canceled line adds nothing, and a long one is cut off where the glass runs out" {
  set_time_limit(20m)
  tab = open_page()
  tab.click("Add a tube")
  expect tab.has_text(css("header"), "Glass left: 38%")
  draw(tab, [(400, 300), (430, 300)])
  expect tab.is_visible("That's too short for a tube. Try a longer line.")
  tab.finger_down(large_view(), 340.0, 100.0)
  tab.finger_move(large_view(), 340.0, 400.0)
  tab.cancel_touch()
  expect tab.has_text(css("header"), "Glass left: 38%")
  tab.click("Stop bending")
  wait(300ms)
  expect tab.value("Shape") == "cocktail" and tube_count(tab) == 1 and has_run_long(tab)
  expect tab.is_disabled("Undo")

  add(tab, [(340, 60), (700, 60), (340, 200), (700, 340), (340, 480), (700, 480)])
  wait(300ms)
  expect tab.value("Shape") == "" and chosen_number(tab) == 2 and not has_run_long(tab)

  // That's the voltage of all the glass there is, full of neon.
  expect volts(tab) == 1551 and tab.texts(css("dd"))[0] != "0"
  expect tab.is_disabled("Add a tube") and tab.is_visible("Too little glass is left to add a tube.")
}

fn cut_power_at(tab: BrowserTab, chosen_pace: Str) {
  tab.click("Power")
  tab.click(chosen_pace)
}

test "only finishing a bend or an add switches Power on and sets the pace to Normal" {
  set_time_limit(20m)
  tab = open_page()
  cut_power_at(tab, "Pause")
  tab.type("Voltage", "70")
  tab.type("Pressure", "9")
  bend(tab, [(400, 300), (430, 300)])
  expect tab.is_visible("That's too short for a tube. Try a longer line.")
  expect not tab.is_checked("Power") and pace(tab) == "Pause"

  draw(tab, [(400, 100), (400, 400)])
  expect tab.is_checked("Power") and pace(tab) == "Normal" and volts(tab) == 87
  expect (tab.value("Voltage"), tab.value("Pressure")) == ("70", "9")

  cut_power_at(tab, "Slow")
  add(tab, [(500, 100), (500, 400)])
  expect tab.is_checked("Power") and pace(tab) == "Normal" and volts(tab) == 174

  cut_power_at(tab, "Slow")
  for (button, count) in [("Remove", 1), ("Undo", 2)] {
    tab.click(button)
    expect tube_count(tab) == count and not tab.is_checked("Power") and pace(tab) == "Slow"
  }
}

fn bend_eight(tab: BrowserTab) {
  bend(tab, [(340, 200), (340, 320)])
  for index in 1..8 { add(tab, [(340 + 45 * index, 200), (340 + 45 * index, 320)]) }
}

const eight_reason = "Eight tubes is the most that a sign can have."

test "a sign has at most eight tubes, and the page says so until one is removed" {
  set_time_limit(20m)
  tab = open_page()
  bend_eight(tab)
  expect tube_count(tab) == 8 and tab.is_disabled("Add a tube") and tab.is_visible(eight_reason)
  tab.click("Remove")
  expect tube_count(tab) == 7 and chosen_number(tab) == 7
  expect not tab.is_disabled("Add a tube") and not tab.is_visible(eight_reason)
}

// ## The word HI

const hi = [
  [(360, 150), (360, 430)],
  [(360, 290), (500, 290)],
  [(500, 150), (500, 430)],
  [(620, 150), (620, 430)],
]

fn colors_along(tab: BrowserTab, line: [(Int, Int)]) -> List<TestColor> {
  colors_in(tab, large_view(), Area {
    left: line[0].0,
    top: line[0].1,
    right: line[1].0,
    bottom: line[1].1,
    spacing: 5,
  })
}

test "HI is four tubes that stay where they're drawn, and its I can be argon" {
  set_time_limit(20m)
  tab = open_page()
  bend(tab, hi[0])
  for count in 1..4 {
    wait(4s)
    tab.click("Add a tube")
    watch(tab, 100ms)
    for earlier in hi[..count] {
      along = colors_along(tab, earlier)
      beside = colors_along(tab, earlier.map(((x, y)) => (x - 16, y - 16)))
      expect along.count(is_neon) > along.size / 3 and beside.count(is_neon) < beside.size / 4
    }

    tab.set_gpu_drawing(false)
    draw(tab, hi[count])
  }

  expect tube_count(tab) == 4 and chosen_number(tab) == 4 and tab.value("Shape") == ""
  tab.type("Gas", "Argon")
  watch(tab, 6s)
  for (canvas, h, i) in [
    (small_view(), Area { left: 30, top: 50, right: 140, bottom: 140, spacing: 3 }, 183),
    (large_view(), Area { left: 310, top: 100, right: 560, bottom: 440, spacing: 8 }, 719),
  ] {
    in_h = colors_in(tab, canvas, h)
    in_i = colors_in(tab, canvas, Area { ..h, left: i - 3, right: i + 3, spacing: 3 })
    expect in_h.count(is_neon) > 40 and not in_h.any(is_argon)
    expect in_i.count(is_argon) > 20 and not in_i.any(is_neon)
  }
}

fn make_hi(tab: BrowserTab) {
  bend(tab, hi[0])
  for line in hi[1..] { add(tab, line) }
  tab.type("Gas", "Argon")
}

test "in a phone's window all of HI is clear of the panels, and no panel covers another" {
  set_time_limit(20m)
  tab = open_page()
  make_hi(tab)
  for (width, height) in [(390, 780), (780, 390)] {
    tab.resize(width, height)
    watch(tab, 3s)

    // Its lit part is about as wide as it's tall, which it wouldn't be with a tube missing.
    lit = clear_sign(tab)
    expect lit.height > 180.0 and lit.width > lit.height * 0.9
    expect_panels_apart(tab)
  }
}

// Which of HI's tubes are lit where they were drawn, as it shows while another is being added.
fn lit_in_hi(tab: BrowserTab) -> List<Bool> {
  wait(4s)
  tab.click("Add a tube")
  watch(tab, 100ms)
  lit = hi.map(line => {
    along = colors_along(tab, line)
    along.count(color => is_neon(color) or is_argon(color)) > along.size / 3
  })

  tab.set_gpu_drawing(false)
  tab.click("Stop bending")
  lit
}

test "without its crossbar the rest of HI stays put, Undo brings it back, and a reload keeps it" {
  set_time_limit(20m)
  tab = open_page()
  make_hi(tab)
  whole = (volts(tab), saved(tab))
  tab.type("Tube", "Tube 2")
  tab.click("Remove")
  expect chosen_number(tab) == 1 and gases(tab) == "neon neon argon"
  expect lit_in_hi(tab) == [true, false, true, true]

  tab.click("Undo")
  expect chosen_number(tab) == 2 and (volts(tab), saved(tab)) == whole
  expect lit_in_hi(tab) == [true, true, true, true]

  reload(tab)
  tab.type("Shape", "Your own")
  expect gases(tab) == "neon neon neon argon" and volts(tab) == whole.0 and tab.is_disabled("Undo")
}

test "adding to a ready-made sign replaces Your own, and Undo brings both back" {
  set_time_limit(20m)
  tab = open_page()
  make_hi(tab)
  saved_hi = saved(tab)
  tab.type("Shape", "Martini")
  tab.type("Tube", "Tube 3")
  tab.type("Gas", "Helium")
  expect tab.value("Shape") == "martini" and saved(tab) == saved_hi

  tab.type("Shape", "Cocktail")
  plain = volts(tab)
  expect tab.is_disabled("Remove")
  add(tab, [(320, 300), (320, 450)])
  with_tube = volts(tab)
  tab.type("Shape", "Heart")
  tab.type("Shape", "Your own")
  expect gases(tab) == "helium helium" and volts(tab) == with_tube > plain

  tab.click("Undo")
  expect tab.value("Shape") == "cocktail" and gases(tab) == "helium" and volts(tab) == plain
  tab.type("Shape", "Your own")
  expect gases(tab) == "neon neon neon argon"
  reload(tab)
  tab.type("Shape", "Your own")
  expect gases(tab) == "neon neon neon argon"
}

// ## By keyboard

const old_pattern = `{"marks":[{"x":-100,"y":0},{"x":100,"y":0}]}`

test "a tube that was saved earlier opens with neon, and the keyboard alone can build on it" {
  set_time_limit(20m)
  tab = open_page()
  tab.store(:local, "pattern", old_pattern)
  reload(tab)
  tab.type("Gas", "Krypton")
  tab.type("Shape", "Your own")
  wait(500ms)
  expect gases(tab) == "neon" and volts(tab) == 129 and tab.texts(css("dd.total")) == ["0"]

  tab_to(tab, "Add a tube", key: "shift+tab")
  tab.press("enter")
  tab_to(tab, large_view(), key: "shift+tab")
  press_keys(tab, "up up enter down down down down enter")
  tab_to(tab, "Gas")
  press_keys(tab, "down down")
  expect chosen_number(tab) == 2 and tab.value("Gas") == "helium"

  tab_to(tab, "Remove")
  tab.press("enter")
  expect tube_count(tab) == 1 and tab.value("Gas") == "neon"
  tab_to(tab, "Undo")
  tab.press("enter")
  expect chosen_number(tab) == 2 and tab.value("Gas") == "helium"

  tab_to(tab, "Key", key: "shift+tab")
  tab.press("enter")
  expect tab.texts(css("#key li")).is_empty()
}
