// Helpers for tests that open the page and look at its pictures.
import test_tabs { BoundingBox, BrowserTab, TestColor, css, open_blank_tab, wait }

// The large view is 900 by 600, so at first a unit of the wall is 10 pixels.
pub fn open_page() -> BrowserTab {
  tab = open_blank_tab()
  tab.add_gpu()
  tab.resize(900, 600)
  tab.set_frame_rate(30)
  tab.visit("/")
  wait(100ms)
  tab
}

// The look has larger text and controls here. There's no GPU.
pub fn open_touch_screen() -> BrowserTab {
  tab = open_blank_tab()
  tab.add_touch_screen()
  tab.visit("/")
  tab
}

// A test's GPU is slow, so only the last few frames are drawn.
pub fn watch(tab: BrowserTab, time: Duration) {
  tab.set_gpu_drawing(false)
  wait(time)
  tab.set_gpu_drawing(true)
  wait(70ms)
}

pub fn large_view() -> Text { css("#lens") }

pub fn small_view() -> Text { css("#sign") }

pub data Area { left: Int, top: Int, right: Int, bottom: Int, spacing: Int = 1 }

pub fn colors_in(tab: BrowserTab, canvas: Str, area: Area) -> List<TestColor> {
  var colors = List<TestColor>()
  for y in area.top..=area.bottom by area.spacing {
    for x in area.left..=area.right by area.spacing {
      colors.push(tab.color_at(canvas, F64(x), F64(y)))
    }
  }

  colors
}

pub fn is_neon(color: TestColor) -> Bool { color.r > 170 and color.r > color.b + 70 }

pub fn is_white(color: TestColor) -> Bool { min(color.r, min(color.g, color.b)) > 170 }

pub fn is_dark(color: TestColor) -> Bool { max(color.r, max(color.g, color.b)) < 60 }

pub fn is_electron(color: TestColor) -> Bool { color.b > 170 and color.b > color.r + 70 }

pub fn is_trail(color: TestColor) -> Bool { color.b > color.r + 50 }

pub fn is_ion(color: TestColor) -> Bool { min(color.r, color.b) > max(color.g + 45, 130) }

pub fn is_atom(color: TestColor) -> Bool {
  40 < color.b < 110 and (color.r - color.g).abs() < 8 and color.b - color.r < 25
}

// A lit atom's core is yellower than the haze around it ever gets.
pub fn is_lit_atom(color: TestColor) -> Bool {
  color.r == 255 and color.g > color.b + 40 and color.g > 200
}

// The straight tube runs along y = 95 in the small view, from its cathode at x = 26 to x = 211.
pub fn open_straight_tube() -> BrowserTab {
  tab = open_page()
  tab.set_gpu_drawing(false)
  tab.type("Shape", "Straight")
  tab
}

pub fn along_straight_tube(tab: BrowserTab) -> List<TestColor> {
  colors_in(tab, small_view(), Area { left: 28, top: 95, right: 208, bottom: 95, spacing: 2 })
}

// An electron in the haze can pass for an ion, but not for the flash that one is born with.
pub fn is_new_ion(color: TestColor) -> Bool { is_ion(color) and color.r >= color.b > 230 }

pub fn panel_boxes(tab: BrowserTab) -> List<BoundingBox> {
  [css("header"), css("aside"), css(".controls")].map(panel => tab.bounding_box(panel))
}

// Whether one box is inside another, give or take a pixel for rounding.
pub fn holds(outer: BoundingBox, inner: BoundingBox) -> Bool {
  outer.x - 1.0 <= inner.x
    and outer.y - 1.0 <= inner.y
    and inner.x + inner.width <= outer.x + outer.width + 1.0
    and inner.y + inner.height <= outer.y + outer.height + 1.0
}

pub fn is_argon(color: TestColor) -> Bool { color.b > 170 and color.b > color.r > color.g }

pub fn is_krypton(color: TestColor) -> Bool { color.g > 150 and color.g > color.r + 30 }
