// Looking at the page's two pictures.
import test_tabs { BoundingBox, BrowserTab, TestColor, wait }
import ./reading { panel_boxes }
import ./visiting { large_view, small_view }

// A test's GPU is slow, so only the last few frames are drawn.
pub fn watch(tab: BrowserTab, time: Duration) {
  tab.set_gpu_drawing(false)
  wait(time)
  tab.set_gpu_drawing(true)
  wait(70ms)
}

pub data Area { left: Int, top: Int, right: Int, bottom: Int, spacing: Int = 1 }

pub fn colors_in(tab: BrowserTab, canvas: Str, area: Area) -> List<TestColor> {
  var colors = List<TestColor>()
  for y in area.top..=area.bottom by area.spacing {
    for x in area.left..=area.right by area.spacing {
      colors.push(tab.color_at(canvas, F64(x), F64(y)))
    }
  }

  colors
}

pub fn is_neon(color: TestColor) -> Bool { color.r > 170 and color.r > color.b + 70 }

pub fn is_white(color: TestColor) -> Bool { min(color.r, min(color.g, color.b)) > 170 }

pub fn is_dark(color: TestColor) -> Bool { max(color.r, max(color.g, color.b)) < 60 }

pub fn is_electron(color: TestColor) -> Bool { color.b > 170 and color.b > color.r + 70 }

pub fn is_trail(color: TestColor) -> Bool { color.b > color.r + 50 }

pub fn is_ion(color: TestColor) -> Bool { min(color.r, color.b) > max(color.g + 45, 130) }

pub fn is_atom(color: TestColor) -> Bool {
  40 < color.b < 110 and (color.r - color.g).abs() < 8 and color.b - color.r < 25
}

// A lit atom's core is yellower than the haze around it ever gets.
pub fn is_lit_atom(color: TestColor) -> Bool {
  color.r == 255 and color.g > color.b + 40 and color.g > 200
}

// An electron in the haze can pass for an ion, but not for the flash that one is born with.
pub fn is_new_ion(color: TestColor) -> Bool { is_ion(color) and color.r >= color.b > 230 }

pub fn is_argon(color: TestColor) -> Bool { color.b > 170 and color.b > color.r > color.g }

pub fn is_krypton(color: TestColor) -> Bool { color.g > 150 and color.g > color.r + 30 }

// The straight tube runs along y = 95 in the small view, from its cathode at x = 26 to x = 211.
pub fn along_straight_tube(tab: BrowserTab) -> List<TestColor> {
  colors_in(tab, small_view(), Area { left: 28, top: 95, right: 208, bottom: 95, spacing: 2 })
}

// A test reads only blanks after about 20,000 pixels in a row, which mustn't pass for a bare wall.
pub fn drawn_color(tab: BrowserTab, x: F64, y: F64) -> TestColor {
  color = tab.color_at(large_view(), x, y)
  expect color.a == 255
  color
}

// The box around the lit glass, which has to be clear of every panel and of the window's edges.
pub fn clear_sign(tab: BrowserTab) -> BoundingBox {
  (window, panels) = (tab.bounding_box(large_view()), panel_boxes(tab))
  var xs = List<F64>(), ys = List<F64>()
  for row in 0..window.height.to_int_clamped() by 8 {
    for column in 0..window.width.to_int_clamped() by 8 {
      (x, y) = (F64(column), F64(row))
      color = drawn_color(tab, x, y)
      if not is_neon(color) and not is_argon(color) { continue }
      expect not panels.any(panel => panel.overlaps(BoundingBox { x, y, width: 1.0, height: 1.0 }))
      expect 0.0 < x < window.width - 8.0 and 0.0 < y < window.height - 8.0
      xs.push(x)
      ys.push(y)
    }
  }

  (x, y) = (xs.min() else panic("the tube is dark"), ys.min() else never)
  BoundingBox { x, y, width: (xs.max() else never) - x, height: (ys.max() else never) - y }
}
