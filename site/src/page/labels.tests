import test_tabs { css, wait }
import ../helpers/pictures { watch }
import ../helpers/reading { chosen_number, magnification, panel_boxes }
import ../helpers/visiting {
  add, bend, click_small_view, large_view, open_page, open_straight_tube,
}

with test_tabs

test "the end that the electrons come from is the cathode, and the other is the anode" {
  set_time_limit(20m)
  tab = open_straight_tube()
  expect tab.texts(css(".label")).is_empty()
  for (x, expected) in [(20, "Cathode"), (119, ""), (217, "Anode")] {
    click_small_view(tab, x, 95)
    watch(tab, 2s)
    expect tab.texts(css(".label")).join(" ") == expected
    if expected == "" { continue }
    box = tab.bounding_box(css(".label"))
    expect not panel_boxes(tab).any(panel => panel.overlaps(box))

    // The lens is on the electrode's face, and the label is on its gray metal.
    under = tab.color_at(large_view(), box.x + box.width / 2.0, box.y + box.height / 2.0)
    expect (box.x < 450.0) == (expected == "Cathode") and 40 < under.g and under.b > under.g
  }
}

test "an anode that's behind another tube keeps its label" {
  set_time_limit(20m)
  tab = open_page()
  bend(tab, [(500, 420), (500, 150)])
  add(tab, [(360, 150), (640, 150)])
  click_small_view(tab, 119, 27)
  wait(2s)
  expect magnification(tab) == "Bands" and chosen_number(tab) == 2
  expect tab.texts(css(".label")) == ["Anode"]
}
