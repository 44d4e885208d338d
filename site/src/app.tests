import test_tabs { open_tab, wait }
import ./viewing {
  Area, colors_in, is_dark, is_neon, is_white, large_view, open_page, small_view, watch,
}

with test_tabs

test "a browser without WebGPU is told so" {
  expect open_tab("/").is_visible("This page needs a browser that has WebGPU.")
}

test "the small view shows the lit cocktail, and a click there moves the lens" {
  set_time_limit(2m)
  tab = open_page()
  stem = Area { left: 119, top: 120, right: 119, bottom: 140 }
  expect colors_in(tab, small_view(), stem).count(is_neon) > 10
  expect not colors_in(tab, small_view(), stem).any(is_dark)
  expect is_dark(tab.color_at(small_view(), 20.0, 120.0))

  beside_stem = Area { left: 128, top: 128, right: 148, bottom: 128 }
  expect not colors_in(tab, small_view(), beside_stem).any(is_white)
  tab.point_at(small_view(), 123.0, 130.0)
  tab.pointer_down()
  tab.pointer_up()
  watch(tab, 1s)
  expect colors_in(tab, small_view(), beside_stem).any(is_white)

  // The stem now runs down the middle of the large view.
  middle = Area { left: 450, top: 0, right: 450, bottom: 590, spacing: 10 }
  expect colors_in(tab, large_view(), middle).any(color => color.r > 130)
  expect colors_in(tab, large_view(), Area { ..middle, left: 100, right: 100 }).all(is_dark)
}

test "the sign is drawn again after the GPU is lost" {
  set_time_limit(2m)
  tab = open_page()
  tab.lose_gpu(missing_for: 1s)
  watch(tab, 2.2s)
  expect colors_in(tab, small_view(), Area { left: 119, top: 120, right: 119, bottom: 140 })
    .any(is_neon)
}
