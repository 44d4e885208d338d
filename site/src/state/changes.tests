import test_tabs { BrowserTab, open_tab }
import ../helpers/reading { chosen_number, gases, offers_own_sign, tube_count, volts }
import ../helpers/visiting { add, bend, large_view, open_page }

with test_tabs

test "Remove takes out the chosen tube, and chooses the one before it, or else the first" {
  set_time_limit(2m)
  (removed, left, chosen) =
    each((1, "krypton neon", 1), (2, "argon neon", 1), (3, "argon krypton", 2))

  tab = open_tab("/")
  expect tab.is_disabled("Remove")
  tab.type("Shape", "Martini")
  tab.type("Tube", "Tube {removed}")
  tab.click("Remove")
  expect tab.value("Shape") == "" and chosen_number(tab) == chosen and gases(tab) == left

  tab.reload()
  tab.type("Shape", "Your own")
  expect gases(tab) == left
  tab.click("Remove")
  expect tab.is_disabled("Remove")
}

// All that shows which sign hangs, and whether Your own is offered.
fn glance(tab: BrowserTab) -> Text {
  offers = offers_own_sign(tab)
  "{tab.value("Shape")} {tube_count(tab)} {chosen_number(tab)} {volts(tab)} {offers}"
}

test "Undo takes back each bend, add and removal in turn, to the page's opening" {
  set_time_limit(20m)
  tab = open_page()
  var before = List<Text>()
  for change in ["bend", "add", "add", "remove", "bend", "martini", "add"] {
    if change == "martini" { tab.type("Shape", "Martini") }
    before.push(glance(tab))
    line = [(340, 100), (340, 200 + 30 * before.size)]
    match change {
      "bend" => bend(tab, line)
      "add" => add(tab, line)
      else => tab.click("Remove")
    }
  }

  // It also ends a line that's being waited for.
  tab.click("Add a tube")
  for expected in reverse before {
    tab.click("Undo")
    expect glance(tab) == expected and not tab.is_visible("Stop bending")
  }

  expect tab.is_disabled("Undo") and before[0] == "cocktail 1 1 972 false"
}

test "on a phone, a finger adds a tube, removes it and undoes that" {
  set_time_limit(5m)
  tab = open_page(width: 390, height: 780, gpu: :missing, has_touch: true)
  tab.tap("Add a tube")
  tab.finger_down(large_view(), 60.0, 250.0)
  tab.finger_move(large_view(), 60.0, 550.0)
  tab.finger_up()
  expect tube_count(tab) == 2 and chosen_number(tab) == 2
  tab.tap("Remove")
  expect tube_count(tab) == 1 and tab.value("Shape") == ""
  tab.tap("Undo")
  expect tube_count(tab) == 2
}
