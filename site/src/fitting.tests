// Where the whole sign comes to rest on the page, going by its lit pixels.
import test_tabs { BoundingBox, BrowserTab }
import ./viewing { is_neon, large_view, open_page, panel_boxes, watch }

with test_tabs

// The box around the lit glass, which has to be clear of every panel and of the window's edges.
fn clear_sign(tab: BrowserTab) -> BoundingBox {
  (window, panels) = (tab.bounding_box(large_view()), panel_boxes(tab))
  var xs = List<F64>(), ys = List<F64>()
  for row in 0..window.height.to_int_clamped() by 6 {
    for column in 0..window.width.to_int_clamped() by 6 {
      (x, y) = (F64(column), F64(row))
      if not is_neon(tab.color_at(large_view(), x, y)) { continue }
      expect not panels.any(panel => panel.overlaps(BoundingBox { x, y, width: 1.0, height: 1.0 }))
      expect 0.0 < x < window.width - 6.0 and 0.0 < y < window.height - 6.0
      xs.push(x)
      ys.push(y)
    }
  }

  (x, y) = (xs.min() else panic("the tube is dark"), ys.min() else never)
  BoundingBox { x, y, width: (xs.max() else never) - x, height: (ys.max() else never) - y }
}

fn open_window(width: Int, height: Int) -> BrowserTab {
  tab = open_page()
  tab.set_gpu_drawing(false)
  tab.resize(width, height)
  tab
}

test "a sign that's chosen comes to rest clear of the panels, and large" {
  set_time_limit(20m)
  tab = open_window(1000, 640)
  tab.type("Shape", "Open")
  watch(tab, 3s)
  expect clear_sign(tab).width >= 400.0

  tab.type("Shape", "Cocktail")
  watch(tab, 3s)
  expect clear_sign(tab).height >= 350.0
}
