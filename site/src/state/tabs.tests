// "Your own", when the page is open in several tabs.
import json
import test_tabs { BrowserTab, css, open_tab, wait }
import ../helpers/reading {
  chosen_number, gases, has_run_long, magnification, offers_own_sign, pace, saved, tube_count,
  volts,
}
import ../helpers/visiting { add, bend, draw, large_view, open_page, open_workbench, trace_line }
import ../rules/gas { Gas }
import ../tube/pattern { Mark, Pattern, Stroke }

with test_tabs

const notice = "“Your own” was changed in another tab."

fn open_own() -> BrowserTab {
  tab = open_page(gpu: :missing)
  tab.type("Shape", "Your own")
  tab
}

fn upright(x: Int) -> List<(Int, Int)> { [(x, 100), (x, 400)] }

fn expect_caught_up(tab: BrowserTab, other: BrowserTab) {
  expect tube_count(tab) == 3 and volts(tab) == volts(other) and tab.value("Shape") == ""
  expect tab.is_visible(notice) and tab.is_disabled("Undo")
}

test "tubes that another tab adds are hung here, and kept when one more is added" {
  set_time_limit(5m)
  is_hidden = each(false, true)
  a = open_page(gpu: :missing)
  bend(a, upright(400))
  if is_hidden { a.hide() }
  b = open_own()
  for x in [500, 600] { add(b, upright(x)) }
  if is_hidden {
    wait(1m)
    a.show()
  }

  expect_caught_up(a, b)
  add(a, upright(700))
  expect tube_count(b) == 4 and tube_count(open_own()) == 4
}

// It misses what's saved meanwhile, so here the other tab's saves are carried over by hand.
test "a tab that was frozen, or kept for Back, catches up as soon as it's seen again" {
  set_time_limit(5m)
  a = open_page(gpu: :missing)
  bend(a, upright(400))
  a.hide()
  b = open_page(gpu: :missing, browser: "other")
  b.store(:local, "pattern", saved(a))
  b.type("Shape", "Your own")
  for x in [500, 600] { add(b, upright(x)) }
  a.store(:local, "pattern", saved(b), is_heard: false)
  a.show()

  expect_caught_up(a, b)
  add(a, upright(700))
  expect tube_count(open_own()) == 4
}

test "a refill in either tab shows in the other, which restarts just once" {
  set_time_limit(20m)
  a = open_page()
  bend(a, upright(400))
  b = open_page()
  b.type("Shape", "Your own")
  a.type("Gas", "Argon")
  expect b.value("Gas") == "argon"
  wait(20s)
  expect has_run_long(a)

  b.type("Gas", "Helium")
  wait(300ms)
  expect a.value("Gas") == "helium" and not has_run_long(a)
  wait(20s)
  expect [a, b].all(tab => has_run_long(tab) and not tab.is_visible(notice))
  expect open_own().value("Gas") == "helium"
}

test "another tab's removal drops a line, and leaves Power, the dials and the pace alone" {
  set_time_limit(5m)
  (chosen_before, chosen_after) = each((3, 2), (1, 1))
  a = open_page(gpu: :missing)
  bend(a, upright(400))
  for x in [500, 600] { add(a, upright(x)) }
  b = open_own()

  a.type("Tube", "Tube {chosen_before}")
  a.click("Power")
  a.type("Voltage", "70")
  a.type("Pressure", "9")
  a.click("Slow")
  a.click("Add a tube")
  trace_line(a, [(700, 100), (700, 400)])
  expect a.has_text(css("header"), "Glass left")

  b.click("Remove")
  expect not a.has_text(css("header"), "Glass left")
  a.pointer_up()
  expect tube_count(a) == 2 and tube_count(b) == 2 and chosen_number(a) == chosen_after
  expect not a.is_checked("Power") and a.attribute("Slow", "aria-pressed") == "true"
  expect (a.value("Voltage"), a.value("Pressure")) == ("70", "9")
}

test "another tab's refill switches every tube on here, and ends the following of an electron" {
  set_time_limit(5m)
  a = open_page(gpu: :missing)
  a.type("Shape", "Martini")
  a.click("Remove")
  a.type("Tube", "Tube 2")
  a.click("Lit")
  a.click("One electron")
  expect volts(a) == 77 and pace(a) == "Slow"

  open_own().type("Gas", "Helium")
  expect a.texts(css(`[aria-label="Tube"] option`)) == ["Tube 1", "Tube 2"] and volts(a) == 244
  expect magnification(a) == "Sign" and pace(a) == "Normal" and a.is_disabled("Undo")
  expect chosen_number(a) == 2 and a.value("Gas") == "neon"
}

test "a tab with a ready-made sign is left alone, and its Undo brings back the other tab's sign" {
  set_time_limit(20m)
  a = open_page()
  a.type("Shape", "Martini")
  wait(20s)
  b = open_page(gpu: :missing)
  bend(b, upright(400))
  bent = volts(b)
  wait(300ms)
  expect a.value("Shape") == "martini" and has_run_long(a) and not a.is_visible(notice)

  a.type("Tube", "Tube 3")
  a.click("Remove")
  expect gases(b) == "argon krypton"
  a.click("Undo")
  expect a.value("Shape") == "martini"
  a.type("Shape", "Your own")
  expect [a, b, open_own()].all(tab => tube_count(tab) == 1 and volts(tab) == bent)
}

test "if another tab undoes the first bend, this one goes back to the cocktail too" {
  set_time_limit(5m)
  a = open_page(gpu: :missing)
  bend(a, upright(400))
  b = open_own()
  a.click("Undo")
  expect b.value("Shape") == "cocktail" and not offers_own_sign(b)
  expect b.is_visible("“Your own” was taken back in another tab.") and volts(b) == volts(a)
}

const straight_pattern = `{"marks":[{"x":0,"y":0},{"x":100,"y":0}]}`

test "a refill doesn't erase a sign that another tab has saved since" {
  set_time_limit(5m)
  tab = open_workbench()
  draw(tab, upright(340))
  tab.store(:local, "pattern", straight_pattern)
  tab.type("Gas", "Argon")
  refilled = `{"marks":[{"x":0,"y":0},{"x":100,"y":0}],"length":100,"gas":"argon"}`
  expect tab.value("Gas") == "argon"
  expect tab.stored(:local, "pattern") == `{"stet_version":2,"strokes":[` + refilled + "]}"
}

test "Undo can't erase a sign that another tab has saved" {
  set_time_limit(2m)
  tab = open_tab("/")
  tab.type("Shape", "Martini")
  tab.click("Remove")
  expect not tab.is_disabled("Undo")

  other = open_tab("/")
  other.type("Shape", "Martini")
  for _ in 0..2 { other.click("Remove") }
  expect tab.is_disabled("Undo") and not other.is_disabled("Undo")
}

test "no ninth tube is begun, though this tab hadn't heard of the eighth" {
  set_time_limit(2m)
  tab = open_page(gpu: :missing)
  save_elsewhere(tab, ours)
  tab.type("Shape", "Your own")
  save_elsewhere(tab, ours + ours, is_heard: false)
  tab.click("Add a tube")
  expect tube_count(tab) == 8 and tab.is_disabled("Add a tube") and tab.is_visible(notice)
}

test "a save that fails isn't taken for another tab's" {
  set_time_limit(5m)
  tab = open_page(gpu: :missing)
  if each(false, true) { save_elsewhere(tab, ours) }
  tab.set_storage_full(true)
  bend(tab, upright(400))
  add(tab, upright(500))
  tab.hide()
  tab.show()
  tab.type("Gas", "Argon")
  expect gases(tab) == "neon argon" and tab.is_enabled("Undo") and not tab.is_visible(notice)
}

// ## Any change, after any save

// Level tubes, which can be told apart by their lengths.
fn rows(tubes: [(Int, Gas)]) -> List<Stroke> {
  tubes.map(((length, gas)) => Stroke {
    marks: [0, length].map(x => Mark { x: F32(x), y: F32(length) }),
    length,
    gas,
  })
}

const ours = rows([(100, :neon), (120, :neon), (140, :neon), (160, :neon)])

const theirs = [
  rows([(200, :argon)]),
  rows([(120, :neon), (140, :neon)]),
  rows([(100, :argon), (120, :neon), (140, :neon)]),
  ours + rows([(180, :helium)]),
]

fn save_elsewhere(tab: BrowserTab, strokes: [Stroke], is_heard: Bool = true) {
  tab.store(:local, "pattern", json.encode(Pattern { strokes }), is_heard: is_heard)
}

fn saved_strokes(tab: BrowserTab) -> List<Stroke> {
  json.decode<Pattern>(saved(tab) else never).strokes
}

fn begin_adding(tab: BrowserTab) {
  tab.click("Add a tube")
  for key in ["enter", "down", "down", "down"] { tab.press_in(large_view(), key) }
}

type Change = add | end_line | remove | refill | undo | hang_again | replace_and_undo

fn make(tab: BrowserTab, change: Change) {
  match change {
    :add => {
      begin_adding(tab)
      tab.press("enter")
    }
    :end_line => tab.press("enter")
    :remove => if tab.is_enabled("Remove") { tab.click("Remove") }
    :refill => tab.type("Gas", "Krypton")
    :undo => if tab.is_enabled("Undo") { tab.click("Undo") }
    :hang_again => for shape in ["Martini", "Your own"] { tab.type("Shape", shape) }
    :replace_and_undo => {
      tab.type("Shape", "Martini")
      for button in ["Remove", "Undo"] { tab.click(button) }
      tab.type("Shape", "Your own")
    }
  }
}

test "every change starts from the sign that was last saved, even if this tab hasn't heard of it" {
  set_time_limit(20m)
  is_heard = each(true, false)
  tab = open_page(gpu: :missing)
  for change in Change.all {
    for latest in theirs {
      // This leaves three tubes with the last one chosen, and something to undo.
      save_elsewhere(tab, ours)
      for shape in ["Straight", "Your own"] { tab.type("Shape", shape) }
      tab.type("Tube", "Tube 4")
      tab.click("Remove")
      if change == :end_line { begin_adding(tab) }
      save_elsewhere(tab, latest, is_heard: is_heard)
      make(tab, change)

      var expected = copy latest
      (found, chosen) = (saved_strokes(tab), min(2, latest.size - 1))
      match change {
        :add => expected.push(found[found.size - 1])
        :remove => if latest.size > 1 { _ = expected.remove(chosen) }
        :refill => expected[chosen].gas = :krypton
        else => {}
      }

      expect found == expected and gases(tab) == expected.map(stroke => stroke.gas.name).join(" ")
    }
  }
}
