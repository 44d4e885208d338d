import test_tabs { BrowserTab, becomes_true, css, open_tab }
import ../helpers/reading { holds, panel_boxes }
import ../helpers/visiting { open_page }

with test_tabs

const argon_entries: List<Text> = [
  "An electron, speeding up along the tube",
  "A plain atom of argon",
  "A glowing atom, lit by a strike of 13.1 eV",
  "An ion, which lost an electron at 15.8 eV",
  "Light, leaving a glowing atom",
  "Plus and minus charges on the glass",
  "The magnet's field, going in or out",
]

fn is_in_sight(tab: BrowserTab, target: Str) -> Bool {
  box = tab.bounding_box(target)
  holds(tab.bounding_box(css("#key")), box) and holds(tab.bounding_box(css("header")), box)
}

test "in a large window the key shows all seven things, in the chosen gas's color and figures" {
  set_time_limit(2m)
  tab = open_tab("/")
  tab.type("Gas", "Argon")
  for (width, height) in [(701, 561), (1000, 640)] {
    tab.resize(width, height)
    expect tab.texts(css("#key li")) == argon_entries and tab.count(css("#key li svg")) == 7
    expect tab.count(css(".argon #key .glow")) == 1 and tab.count(css(".argon #key .light")) == 1
    expect tab.texts(css("#key small")) == ["Thicker gas takes more volts."]
    expect is_in_sight(tab, css("#key small")) and tab.attribute("Key", "aria-expanded") == "true"
  }
}

test "in a large window the key folds away, clear of the opening view's cathode, and stays away" {
  set_time_limit(2m)
  tab = open_page(gpu: :missing)
  tab.press_in("Key", "enter")
  expect tab.texts(css("#key li")).is_empty() and tab.attribute("Key", "aria-expanded") == "false"

  // The cathode's metal starts at y = 140.
  heading = tab.bounding_box(css("header"))
  expect heading.y + heading.height < 140.0 and holds(heading, tab.bounding_box("Key"))

  tab.click("Bend a tube")
  tab.click("Stop bending")
  expect tab.texts(css("#key li")).is_empty()
  tab.click("Key")
  expect tab.texts(css("#key li")).size == 7
}

test "large and small windows each keep their own folding, and a bend folds a small one's key" {
  set_time_limit(2m)
  tab = open_page(gpu: :missing)
  tab.click("Key")
  tab.resize(390, 780)
  expect tab.texts(css("#key li")).is_empty()
  tab.click("Key")
  for (width, height, entries) in [(390, 780, 7), (1000, 640, 0), (390, 780, 7)] {
    tab.resize(width, height)
    expect tab.texts(css("#key li")).size == entries
  }

  tab.click("Bend a tube")
  tab.click("Stop bending")
  expect tab.texts(css("#key li")).is_empty()
}

test "on a phone a touch unfolds all of the key, and the total charge stays in sight" {
  set_time_limit(2m)
  tab = open_page(gpu: :missing, has_touch: true)
  tab.type("Gas", "Argon")
  for (width, height) in [(390, 780), (780, 390)] {
    tab.resize(width, height)
    expect tab.texts(css("#key li")).is_empty() and tab.attribute("Key", "aria-expanded") == "false"
    tab.tap("Key")
    expect tab.texts(css("#key li")) == argon_entries
      and tab.attribute("Key", "aria-expanded") == "true"
    expect is_in_sight(tab, css("#key ul")) and is_in_sight(tab, css("#key small"))

    total = tab.bounding_box(css("dd.total"))
    expect panel_boxes(tab).map(panel => panel.overlaps(total)) == [false, true, false]
    tab.tap("Key")
  }
}

test "the keyboard unfolds the key, and scrolls it where it doesn't all fit" {
  set_time_limit(2m)
  tab = open_page(width: 568, height: 320, gpu: :missing)
  tab.press_in("Bend a tube", "shift+tab")
  expect tab.is_focused("Key")
  tab.press("enter")
  expect is_in_sight(tab, css("#key li:first-child")) and not is_in_sight(tab, css("#key small"))

  tab.press("tab")
  expect tab.is_focused(css("#key"))
  tab.press("end")
  expect becomes_true(5s, () => is_in_sight(tab, css("#key small")))
}
