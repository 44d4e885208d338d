import test_tabs { css }
import ../helpers/visiting { large_view, open_page }

with test_tabs

test "the keyboard's advice describes the picture, and only shows or takes room while it's in use" {
  set_time_limit(2m)
  tab = open_page(gpu: :missing)
  advice = css("#keyboard-advice")
  expect tab.attribute(large_view(), "aria-describedby") == "keyboard-advice"
  at_first = tab.bounding_box(css("header"))
  expect not tab.is_visible(advice)
  tab.press_in("Key", "shift+tab")
  expect tab.has_text(advice, "Enter holds up the magnet")
  expect tab.has_text(css("header"), "The pointer is a magnet")
  expect tab.bounding_box(css("header")).height > at_first.height

  tab.click("Bend a tube")
  expect not tab.is_visible(advice) and tab.has_text(css("header"), "let go to light it")
  tab.press_in(large_view(), "enter")
  expect tab.has_text(advice, "Enter begins the line")
  expect not tab.has_text(css("header"), "let go to light it")
}
