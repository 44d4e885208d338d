// Switching one tube off on the page.
import test_tabs { BrowserTab, css, open_tab, wait }
import ../helpers/pictures { Area, clear_sign, colors_in, is_argon, is_dark, is_neon, watch }
import ../helpers/reading {
  charges, expect_panels_apart, has_run_long, panel_boxes, saved, volts, window_sizes,
}
import ../helpers/visiting {
  add, bend, large_view, open_page, press_keys, reload, small_view, tab_to,
}
import ../motion/circuit { Circuit }
import ../motion/dials { Dials }
import ../tube/signs { Sign }

with test_tabs

fn tubes(tab: BrowserTab) -> Text { tab.texts(css(`[aria-label="Tube"] option`)).join(", ") }

fn switch_off_stick(tab: BrowserTab) {
  tab.type("Shape", "Martini")
  tab.type("Tube", "Tube 3")
  tab.click("Lit")
}

test "the stick goes dark but stays hung, the list marks it, and the balance keeps running" {
  set_time_limit(20m)
  tab = open_page()
  tab.type("Shape", "Martini")
  tab.type("Tube", "Tube 3")
  watch(tab, 20s)
  across_stick = [
    (large_view(), Area { left: 585, top: 70, right: 645, bottom: 70 }),
    (small_view(), Area { left: 140, top: 25, right: 160, bottom: 25 }),
  ]

  for (canvas, area) in across_stick { expect colors_in(tab, canvas, area).any(is_neon) }
  expect volts(tab) == 684 and tab.is_checked("Lit")

  tab.set_gpu_drawing(false)
  tab.click("Lit")
  wait(300ms)
  expect volts(tab) == 586 and has_run_long(tab) and tubes(tab) == "Tube 1, Tube 2, Tube 3 off"
  tab.type("Tube", "Tube 1")
  expect tab.is_checked("Lit")

  // The haze outlasts the glowing atoms. Then the gas is blacker than the wall, between two edges
  // of glass that are lighter.
  watch(tab, 7s)
  for (canvas, area) in across_stick {
    colors = colors_in(tab, canvas, area)
    wall = colors[0].g
    expect not colors.any(is_neon) and is_dark(colors[0])
    expect colors.any(color => color.g > wall + 15) and colors.any(color => color.g < wall - 4)
  }

  rim = Area { left: 360, top: 121, right: 520, bottom: 121, spacing: 4 }
  expect colors_in(tab, large_view(), rim).count(is_argon) > 30

  tab.set_gpu_drawing(false)
  tab.type("Tube", "Tube 3 off")
  expect not tab.is_checked("Lit") and tab.value("Gas") == "neon"
  tab.click("Lit")
  watch(tab, 10s)
  expect volts(tab) == 684 and tubes(tab) == "Tube 1, Tube 2, Tube 3"
  for (canvas, area) in across_stick { expect colors_in(tab, canvas, area).any(is_neon) }
}

test "the voltage counts the tubes that are on, and Lit and Power leave each other alone" {
  set_time_limit(2m)
  tab = open_tab("/")
  tab.type("Shape", "Martini")
  for (name, expected) in [
    ("Tube 3", 586), ("Tube 2", 509), ("Tube 1", 0), ("Tube 1 off", 509), ("Tube 2 off", 586),
  ] {
    tab.type("Tube", name)
    tab.click("Lit")
    expect volts(tab) == expected and tab.is_checked("Power")
  }

  for expected in [0, 586, 0] {
    tab.click("Power")
    expect volts(tab) == expected and tubes(tab) == "Tube 1, Tube 2, Tube 3 off"
  }

  tab.type("Tube", "Tube 3 off")
  tab.click("Lit")
  expect volts(tab) == 0 and tab.is_checked("Lit") and not tab.is_checked("Power")
}

// A frame takes at most two steps, so at 25 frames a second each one takes just two.
fn run_steps(tab: BrowserTab, steps: Int) {
  tab.click("Normal")
  wait(20ms * steps)
  tab.click("Pause")
}

test "switching Lit or Power off and on within one pause does nothing" {
  set_time_limit(20m)
  tab = open_page()
  tab.set_frame_rate(25)
  tab.click("Pause")
  tab.type("Shape", "Martini")
  wait(100ms)
  run_steps(tab, 5 * 60)
  switch = each("Lit", "Power")
  for is_on in [false, true] {
    tab.click(switch)
    wait(100ms)
    expect tab.is_checked(switch) == is_on
  }

  run_steps(tab, 2 * 60)
  wait(300ms)

  var untouched = Circuit(Sign.martini.layout(:neon))
  for _ in 0..7 * 60 { untouched.step(Dials {}, 1.0 / 60.0) }
  balance = untouched.balance()
  expect charges(tab) == [balance.gas, balance.glass, balance.wires, 0]
}

test "a sign of one tube can be switched off, and a refill lights it from zero" {
  set_time_limit(20m)
  tab = open_page()
  tab.click("Lit")
  wait(300ms)
  expect volts(tab) == 0 and tubes(tab) == "Tube 1 off" and has_run_long(tab)
  tab.type("Gas", "Argon")
  wait(300ms)
  expect tab.is_checked("Lit") and tubes(tab) == "Tube 1" and volts(tab) == 681
  expect not has_run_long(tab) and tab.texts(css("dd"))[0] != "0"
}

test "switching isn't saved and is nothing to undo, and a change to the sign switches all on" {
  set_time_limit(20m)
  tab = open_page()
  bend(tab, [(360, 200), (700, 200)])
  add(tab, [(360, 400), (700, 400)])
  own = saved(tab)
  tab.click("Lit")
  expect tubes(tab) == "Tube 1, Tube 2 off" and saved(tab) == own

  // A line that's too short changes nothing.
  add(tab, [(400, 300), (430, 300)])
  tab.click("Stop bending")
  expect tubes(tab) == "Tube 1, Tube 2 off"

  reload(tab)
  tab.type("Shape", "Your own")
  expect tubes(tab) == "Tube 1, Tube 2"

  switch_off_stick(tab)
  expect tab.value("Shape") == "martini" and saved(tab) == own and tab.is_disabled("Undo")
  tab.click("Remove")
  tab.click("Lit")
  expect tubes(tab) == "Tube 1, Tube 2 off"
  tab.click("Undo")
  expect tubes(tab) == "Tube 1, Tube 2, Tube 3" and tab.is_checked("Lit") and volts(tab) == 684

  tab.click("Lit")
  add(tab, [(320, 300), (320, 450)])
  expect tubes(tab) == "Tube 1, Tube 2, Tube 3, Tube 4"
}

test "the keyboard alone switches the stick off and on" {
  set_time_limit(2m)
  tab = open_tab("/")
  tab_to(tab, "Shape")
  tab.press("down")
  tab_to(tab, "Tube")
  press_keys(tab, "down down")
  tab_to(tab, "Lit")
  for expected in [586, 684] {
    tab.press("space")
    expect volts(tab) == expected and tab.is_focused("Lit")
  }
}

test "on a phone a finger switches the stick, and the sign and the panels keep clear" {
  set_time_limit(20m)
  tab = open_page(width: 390, height: 780, has_touch: true)
  tab.type("Shape", "Martini")
  tab.type("Tube", "Tube 3")
  for (width, height) in [(390, 780), (780, 390)] {
    tab.resize(width, height)
    for expected in [586, 684] {
      tab.tap("Lit")
      expect volts(tab) == expected
      expect_panels_apart(tab)
    }

    watch(tab, 4s)
    expect clear_sign(tab).height > 220.0
    tab.set_gpu_drawing(false)
  }
}

// At Sign, a panel that changed its size would move the lens.
test "no panel changes its size when a tube is switched, in any window" {
  set_time_limit(20m)
  tab = open_page(gpu: :missing, has_touch: each(false, true))
  tab.type("Gas", "Helium")
  tab.type("Voltage", "150")
  for (width, height) in window_sizes {
    tab.resize(width, height)
    before = (panel_boxes(tab), tab.bounding_box("Lit"))
    for _ in 0..2 {
      tab.click("Lit")
      expect (panel_boxes(tab), tab.bounding_box("Lit")) == before
    }
  }
}
