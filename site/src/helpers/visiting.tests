// Opening the page, and doing what a person does on it.
import test_tabs { BrowserTab, css, open_blank_tab, wait }

pub fn large_view() -> Text { css("#lens") }

pub fn small_view() -> Text { css("#sign") }

// ## Opening the page

// The large view is 900 by 600, so at first a unit of the wall is 10 pixels.
pub fn open_page() -> BrowserTab {
  tab = open_blank_tab()
  tab.add_gpu()
  tab.resize(900, 600)
  tab.set_frame_rate(30)
  tab.visit("/")
  wait(100ms)
  tab
}

// The look has larger text and controls here. There's no GPU.
pub fn open_touch_screen() -> BrowserTab {
  tab = open_blank_tab()
  tab.add_touch_screen()
  tab.visit("/")
  tab
}

// The lens only learns the window's size where there's a GPU.
pub fn open_desk() -> BrowserTab {
  tab = open_blank_tab()
  tab.add_gpu()
  tab.resize(1000, 640)
  tab.set_frame_rate(30)
  tab.visit("/")
  tab.set_gpu_drawing(false)
  wait(100ms)
  tab
}

pub fn open_straight_tube() -> BrowserTab {
  tab = open_page()
  tab.set_gpu_drawing(false)
  tab.type("Shape", "Straight")
  tab
}

// With these the heading also says why no more can be added. They only get electrons to follow on a
// page that has a GPU.
pub fn hang_eight_tubes(tab: BrowserTab) {
  stroke = `{"marks":[{"x":0,"y":0},{"x":100,"y":0}],"length":100,"gas":"neon"}`
  strokes = List.filled(8, stroke).join(",")
  tab.store(:local, "pattern", `{"stet_version":2,"strokes":[` + strokes + "]}")
  tab.set_gpu_drawing(false)
  tab.type("Shape", "Your own")
  wait(500ms)
  expect tab.is_disabled("Add a tube") and tab.texts(css("dd"))[0] != "0"
}

// ## The pointer

pub fn draw(tab: BrowserTab, line: [(Int, Int)]) {
  for index, (x, y) in line {
    tab.point_at(large_view(), F64(x), F64(y))
    if index == 0 { tab.pointer_down() }
  }

  tab.pointer_up()
}

pub fn bend(tab: BrowserTab, line: [(Int, Int)]) {
  tab.click("Bend a tube")
  draw(tab, line)
}

pub fn add(tab: BrowserTab, line: [(Int, Int)]) {
  tab.click("Add a tube")
  draw(tab, line)
}

// ## The keyboard

// Presses Tab, or Shift and Tab, until a control has the focus.
pub fn tab_to(tab: BrowserTab, target: Str, key: Str = "tab") {
  for _ in 0..12 {
    if not tab.is_focused(target) { tab.press(key) }
  }

  expect tab.is_focused(target)
}
