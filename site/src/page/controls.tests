import math { tau }
import test_tabs { BoundingBox, BrowserTab, css, open_tab, wait }
import ../helpers/pictures { along_straight_tube, is_argon, is_electron, is_neon, watch }
import ../helpers/reading {
  charges, expect_panels_apart, holds, pace, panel_boxes, tube_count, volts, window_sizes,
}
import ../helpers/visiting {
  Gpu, draw, hang_eight_tubes, large_view, open_drawn_page, open_page, open_straight_tube,
  small_view,
}

with test_tabs

test "the dials show the tube's voltage and pressure" {
  set_time_limit(2m)
  tab = open_tab("/")
  tab.type("Shape", "Straight")
  expect tab.texts(css(".dial b")) == ["194 V", "13 torr"]
  tab.type("Voltage", "50")
  tab.type("Pressure", "20")
  expect tab.texts(css(".dial b")) == ["123 V", "20 torr"]
  tab.click("Power")
  expect tab.texts(css(".dial b")) == ["0 V", "20 torr"]
}

test "each ready-made sign of neon has its own voltage, and leaves its own share of the glass" {
  set_time_limit(2m)
  tab = open_page(gpu: :missing)
  for (shape, expected, percent) in [
    ("Cocktail", 972, 38), ("Flamingo", 794, 49), ("Open", 1111, 29), ("Heart", 703, 55),
    ("Straight", 194, 88),
  ] {
    tab.type("Shape", shape)
    expect volts(tab) == expected
    tab.click("Add a tube")
    expect tab.has_text(css("header"), "Glass left: {percent}%")
  }
}

test "less voltage or less pressure moves the first band away from the cathode" {
  set_time_limit(20m)
  tab = open_straight_tube()
  watch(tab, 6s)
  before = along_straight_tube(tab).find_where(is_neon) else panic("the tube is dark")

  (dial, setting) = each(("Voltage", "60"), ("Pressure", "6"))
  tab.type(dial, setting)
  watch(tab, 6s)
  after = along_straight_tube(tab).find_where(is_neon) else panic("the tube is dark")
  expect after > before + 1
}

test "a paused tube holds still, and goes dark once it runs with the power off" {
  set_time_limit(20m)
  tab = open_straight_tube()
  watch(tab, 4s)
  tab.click("Pause")
  watch(tab, 100ms)
  paused = along_straight_tube(tab)
  expect paused.any(is_neon)

  tab.click("Power")
  watch(tab, 1s)
  expect along_straight_tube(tab) == paused
  tab.click("Normal")
  watch(tab, 5s)
  expect not along_straight_tube(tab).any(is_neon)
}

test "argon glows violet, and has its own thresholds in the key" {
  set_time_limit(20m)
  tab = open_straight_tube()
  tab.type("Gas", "Argon")
  watch(tab, 4s)
  expect along_straight_tube(tab).count(is_argon) > 30
  expect tab.texts(css("li"))[2..4]
    == ["A glowing atom, lit by a strike of 13.1 eV", "An ion, which lost an electron at 15.8 eV"]
}

test "the key has each other gas's thresholds too" {
  set_time_limit(2m)
  tab = open_tab("/")
  for (name, glow, ion) in [
    ("Helium", "23.0", "24.6"), ("Krypton", "12.1", "14.0"), ("Neon", "18.7", "21.6"),
  ] {
    tab.type("Gas", name)
    expect tab.texts(css("li"))[2..4] == [
      "A glowing atom, lit by a strike of {glow} eV",
      "An ion, which lost an electron at {ion} eV",
    ]
  }
}

test "the Gas control and the key are the chosen tube's, and a ready-made sign takes its gas" {
  set_time_limit(2m)
  tab = open_tab("/")
  tab.type("Shape", "Martini")
  expect tube_count(tab) == 3
  for (name, filling, glow) in [
    ("Tube 3", "neon", "18.7"), ("Tube 1", "argon", "13.1"), ("Tube 2", "krypton", "12.1"),
  ] {
    tab.type("Tube", name)
    expect tab.value("Gas") == filling and tab.texts(css("li"))[2].ends_with("{glow} eV")
  }

  tab.type("Shape", "Heart")
  expect tab.value("Gas") == "krypton" and tube_count(tab) == 1
}

test "the charges on the page add up, and each has the sign that a newly lit tube gives it" {
  set_time_limit(20m)
  tab = open_straight_tube()
  expect tab.texts(css("dt")) == ["Charge in gas", "On the walls", "Out by the wires", "Total"]
  for _ in 0..3 {
    wait(600ms)
    [in_gas, on_walls, by_wires, total] = charges(tab) else never
    expect in_gas < 0 and on_walls > by_wires > 0
    expect in_gas + on_walls + by_wires == 0 and total == 0
  }
}

test "the lens follows one electron, whose ring is as full as the energy that's written" {
  set_time_limit(20m)
  tab = open_drawn_page()
  tab.click("One electron")
  expect tab.attribute("Slow", "aria-pressed") == "true"
  expect tab.has_text(css("header"), "It has lit 0 atoms, and freed 0 electrons.")
  watch(tab, 500ms)
  tab.click("Pause")
  watch(tab, 1500ms)

  // The ring is 42 pixels from the middle, and a full turn is 25.9 eV.
  energy = tab.texts(css("header b"))[0].replace(" eV", "").to_float() else never
  expect 1.5 < energy < 17.0 and tab.color_at(large_view(), 450.0, 300.0).b > 200
  for (level, is_filled) in [(energy - 1.0, true), (energy + 1.0, false)] {
    angle = level / 25.92 * tau
    color = tab.color_at(large_view(), 450.0 + 42.5 * angle.sin(), 300.0 - 42.5 * angle.cos())
    expect is_electron(color) == is_filled
  }
}

test "a new sign lights at the normal pace, though an electron was being followed" {
  set_time_limit(2m)
  tab = open_tab("/")
  tab.click("One electron")
  tab.type("Shape", "Heart")
  expect tab.attribute("Normal", "aria-pressed") == "true"
}

type WayOut = button | shape | bending | wheel | drag | small_view

fn stop_following(tab: BrowserTab, way: WayOut) {
  match way {
    :button => tab.click("Bands")
    :shape => tab.type("Shape", if tab.value("Shape") == "heart" { "Straight" } else { "Heart" })
    :bending => tab.click("Bend a tube")
    :wheel => tab.scroll_by(large_view(), 0.0, 100.0)
    :drag => draw(tab, [(600, 200), (600, 250)])
    :small_view => tab.click(small_view())
  }
}

test "however the following of an electron ends, the pace is again the one that was chosen" {
  set_time_limit(20m)
  tab = open_tab("/")
  for (chosen, while_following) in [("Normal", "Slow"), ("Slow", "Slow"), ("Pause", "Pause")] {
    tab.click(chosen)
    for way in WayOut.all {
      tab.click("One electron")
      expect pace(tab) == while_following
      stop_following(tab, way)
      expect tab.attribute("One electron", "aria-pressed") == "false"
      expect pace(tab) == chosen
    }
  }

  // The normal pace can still be had while following.
  tab.click("One electron")
  tab.click("Normal")
  expect pace(tab) == "Normal"
}

test "the controls fit a phone, and no mix of them makes the page panic" {
  set_time_limit(20m)
  tab = open_straight_tube()
  tab.resize(360, 700)
  expect not tab.overflows_horizontally(css(".controls"))
  expect tab.bounding_box(css(".controls")).height < 200.0
  tab.run_random_steps(25)
}

test "on a phone that's turned sideways, the controls don't cover the total charge" {
  set_time_limit(2m)
  tab = open_page(width: 667, height: 290, gpu: :missing)
  expect not tab.bounding_box(css("dd.total")).overlaps(tab.bounding_box(css(".controls")))
}

test "on a sideways phone that has a touch screen, the controls don't cover the total charge" {
  set_time_limit(2m)
  tab = open_page(width: 780, height: 390, gpu: :missing, has_touch: true)
  expect not tab.bounding_box(css("dd.total")).overlaps(tab.bounding_box(css(".controls")))
}

test "from a small phone to a desk, no panel covers another or leaves the window" {
  set_time_limit(20m)

  // The heading is at its largest with the key unfolded and the keys in use.
  (doing, is_busy, is_full) = each(
    ("Bands", false, false),
    ("One electron", true, false),
    ("One electron", true, true),
    ("Bend a tube", true, false),
    ("Add a tube", true, false),
  )

  gpu: Gpu = if is_full { :idle } else { :missing }
  tab = open_page(width: 390, height: 780, gpu: gpu, has_touch: each(false, true))
  if is_full { hang_eight_tubes(tab) }
  if is_busy { tab.click("Key") }
  tab.click(doing)
  if is_busy { tab.press_in(large_view(), "enter") }
  expect tab.has_text(css("header"), "Arrows") == is_busy
  for (width, height) in window_sizes {
    tab.resize(width, height)
    expect_panels_apart(tab)
    window = BoundingBox { x: 0.0, y: 0.0, width: F64(width), height: F64(height) }
    panels = panel_boxes(tab)
    expect panels.all(panel => holds(window, panel))
    expect holds(panels[1], tab.bounding_box(css("dd.total")))
    expect tab.bounding_boxes(css("header p")).all(advice => holds(panels[0], advice))
  }
}
