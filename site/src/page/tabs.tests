// "Your own", when the page is open in several tabs.
import test_tabs { BrowserTab, css, open_tab, wait }
import ../viewing { large_view }
import ./building {
  add, bend, chosen_number, gases, has_run_long, open_desk, saved, tube_count, volts,
}

with test_tabs

const notice = "Another tab changed “Your own”, so this one has too."

// Most of these need no GPU, and are much quicker without one.
fn open_window(browser: Str = "tab") -> BrowserTab {
  tab = open_tab("/", browser: browser)
  tab.resize(1000, 640)
  tab
}

fn open_own() -> BrowserTab {
  tab = open_window()
  tab.type("Shape", "Your own")
  tab
}

fn upright(x: Int) -> List<(Int, Int)> { [(x, 100), (x, 400)] }

fn expect_caught_up(tab: BrowserTab, other: BrowserTab) {
  expect tube_count(tab) == 3 and volts(tab) == volts(other) and tab.value("Shape") == ""
  expect tab.is_visible(notice) and tab.is_disabled("Undo")
}

test "tubes that another tab adds are hung here, and kept when one more is added" {
  set_time_limit(5m)
  is_hidden = each(false, true)
  a = open_window()
  bend(a, upright(400))
  if is_hidden { a.hide() }
  b = open_own()
  for x in [500, 600] { add(b, upright(x)) }
  if is_hidden {
    wait(1m)
    a.show()
  }

  expect_caught_up(a, b)
  add(a, upright(700))
  expect tube_count(b) == 4 and tube_count(open_own()) == 4
}

// It misses what's saved meanwhile, so here the other tab's saves are carried over by hand.
test "a tab that was frozen, or kept for Back, catches up as soon as it's seen again" {
  set_time_limit(5m)
  a = open_window()
  bend(a, upright(400))
  a.hide()
  b = open_window(browser: "other")
  b.store(:local, "pattern", saved(a))
  b.type("Shape", "Your own")
  for x in [500, 600] { add(b, upright(x)) }
  a.store(:local, "pattern", saved(b), is_heard: false)
  a.show()

  expect_caught_up(a, b)
  add(a, upright(700))
  expect tube_count(open_own()) == 4
}

test "a refill in either tab shows in the other, which restarts just once" {
  set_time_limit(20m)
  a = open_desk()
  bend(a, upright(400))
  b = open_desk()
  b.type("Shape", "Your own")
  a.type("Gas", "Argon")
  expect b.value("Gas") == "argon"
  wait(20s)
  expect has_run_long(a)

  b.type("Gas", "Helium")
  wait(300ms)
  expect a.value("Gas") == "helium" and not has_run_long(a)
  wait(20s)
  expect [a, b].all(tab => has_run_long(tab) and not tab.is_visible(notice))
  expect open_own().value("Gas") == "helium"
}

test "another tab's removal drops a line, and leaves Power, the dials and the pace alone" {
  set_time_limit(5m)
  (chosen_before, chosen_after) = each((3, 2), (1, 1))
  a = open_window()
  bend(a, upright(400))
  for x in [500, 600] { add(a, upright(x)) }
  b = open_own()

  a.type("Tube", "Tube {chosen_before}")
  a.click("Power")
  a.type("Voltage", "70")
  a.type("Pressure", "9")
  a.click("Slow")
  a.click("Add a tube")
  a.point_at(large_view(), 700.0, 100.0)
  a.pointer_down()
  a.point_at(large_view(), 700.0, 400.0)
  expect a.has_text(css("header"), "Glass left")

  b.click("Remove")
  expect not a.has_text(css("header"), "Glass left")
  a.pointer_up()
  expect tube_count(a) == 2 and tube_count(b) == 2 and chosen_number(a) == chosen_after
  expect not a.is_checked("Power") and a.attribute("Slow", "aria-pressed") == "true"
  expect (a.value("Voltage"), a.value("Pressure")) == ("70", "9")
}

test "a tab with a ready-made sign is left alone, and its Undo brings back the other tab's sign" {
  set_time_limit(20m)
  a = open_desk()
  a.type("Shape", "Martini")
  wait(20s)
  b = open_window()
  bend(b, upright(400))
  bent = volts(b)
  wait(300ms)
  expect a.value("Shape") == "martini" and has_run_long(a) and not a.is_visible(notice)

  a.type("Tube", "Tube 3")
  a.click("Remove")
  expect gases(b) == "argon krypton"
  a.click("Undo")
  expect a.value("Shape") == "martini"
  a.type("Shape", "Your own")
  expect [a, b, open_own()].all(tab => tube_count(tab) == 1 and volts(tab) == bent)
}
