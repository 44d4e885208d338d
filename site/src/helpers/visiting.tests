// Opening the page, and doing what a person does on it.
import test_tabs { BrowserTab, css, open_blank_tab, wait }

pub fn large_view() -> Text { css("#lens") }

pub fn small_view() -> Text { css("#sign") }

// ## Opening the page

// A test's GPU is slow. The page is much quicker with none, but then the sign doesn't run, and the
// lens never learns the window's size. One that's idle runs each frame without drawing it.
pub type Gpu = missing | idle | drawing

// With a touch screen, the look has larger text and controls.
pub fn open_page(
  width: Int = 1000,
  height: Int = 640,
  gpu: Gpu = :idle,
  has_touch: Bool = false,
  browser: Str = "tab",
) -> BrowserTab {
  tab = open_blank_tab(browser: browser)
  if has_touch { tab.add_touch_screen() }
  if gpu != :missing { tab.add_gpu() }
  tab.resize(width, height)
  tab.set_frame_rate(30)
  tab.visit("/")
  if gpu == :idle { tab.set_gpu_drawing(false) }
  if gpu != :missing { wait(100ms) }
  tab
}

// In a window of this size, a unit of the wall is 10 pixels at first.
pub fn open_drawn_page() -> BrowserTab { open_page(width: 900, height: 600, gpu: :drawing) }

pub fn open_straight_tube() -> BrowserTab {
  tab = open_page(width: 900, height: 600)
  tab.type("Shape", "Straight")
  tab
}

// Bending needs no GPU. Here a line of 300 pixels down the wall takes a tenth of the glass.
pub fn open_workbench() -> BrowserTab {
  tab = open_page(width: 900, height: 600, gpu: :missing)
  tab.click("Bend a tube")
  tab
}

// Reloads a page whose GPU is idle, and keeps it so.
pub fn reload(tab: BrowserTab) {
  tab.reload()
  tab.set_gpu_drawing(false)
}

// With these the heading also says why no more can be added. They only get electrons to follow on a
// page that has a GPU.
pub fn hang_eight_tubes(tab: BrowserTab) {
  stroke = `{"marks":[{"x":0,"y":0},{"x":100,"y":0}],"length":100,"gas":"neon"}`
  strokes = List.filled(8, stroke).join(",")
  tab.store(:local, "pattern", `{"stet_version":2,"strokes":[` + strokes + "]}")
  tab.type("Shape", "Your own")
  wait(500ms)
  expect tab.is_disabled("Add a tube") and tab.texts(css("dd"))[0] != "0"
}

// ## The pointer

// Takes the pointer through these pixels of the large view, and leaves its button down.
pub fn trace_line(tab: BrowserTab, line: [(Int, Int)]) {
  for index, (x, y) in line {
    tab.point_at(large_view(), F64(x), F64(y))
    if index == 0 { tab.pointer_down() }
  }
}

// Unless a tube is being bent, this drags the lens.
pub fn draw(tab: BrowserTab, line: [(Int, Int)]) {
  trace_line(tab, line)
  tab.pointer_up()
}

pub fn bend(tab: BrowserTab, line: [(Int, Int)]) {
  tab.click("Bend a tube")
  draw(tab, line)
}

pub fn add(tab: BrowserTab, line: [(Int, Int)]) {
  tab.click("Add a tube")
  draw(tab, line)
}

pub fn click_small_view(tab: BrowserTab, x: Int, y: Int) {
  tab.point_at(small_view(), F64(x), F64(y))
  tab.pointer_down()
  tab.pointer_up()
}

// ## The keyboard

// Presses each of the keys, whose names have spaces between them.
pub fn press_keys(tab: BrowserTab, keys: Str, times: Int = 1) {
  for _ in 0..times {
    for key in keys.words() { tab.press(key) }
  }
}

// Presses Tab, or Shift and Tab, until a control has the focus.
pub fn tab_to(tab: BrowserTab, target: Str, key: Str = "tab") {
  for _ in 0..12 {
    if not tab.is_focused(target) { tab.press(key) }
  }

  expect tab.is_focused(target)
}
