import test_tabs { css, open_blank_tab, open_tab, wait }

with test_tabs

test "a browser without WebGPU is told so" {
  expect open_tab("/").is_visible("This page needs a browser that has WebGPU.")
}

test "the sign lights up against a dark wall" {
  set_time_limit(2m)
  tab = open_blank_tab()
  tab.add_gpu()
  tab.resize(720, 450)
  tab.visit("/")
  tab.set_gpu_drawing(false)
  wait(8s)
  tab.set_gpu_drawing(true)
  wait(50ms)

  (stem, wall) = (tab.color_at(css("#lens"), 360.0, 310.0), tab.color_at(css("#lens"), 30.0, 310.0))
  expect stem.r > 180 and stem.b < 130
  expect wall.r < 50
}
