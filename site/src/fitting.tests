// Where the whole sign comes to rest on the page, going by its lit pixels.
import test_tabs { BrowserTab, css, wait }
import ./helpers/pictures {
  Area, clear_sign, colors_in, drawn_color, is_argon, is_krypton, is_neon, watch,
}
import ./helpers/reading { volts }
import ./helpers/visiting { draw, large_view, open_page }

with test_tabs

test "a sign that's chosen comes to rest clear of the panels, and large" {
  set_time_limit(20m)
  tab = open_page()
  tab.type("Shape", "Open")
  watch(tab, 3s)
  expect clear_sign(tab).width >= 400.0

  tab.type("Shape", "Cocktail")
  watch(tab, 3s)
  expect clear_sign(tab).height >= 350.0
}

// Which pixels are lit, in a grid around the middle of the window.
fn around_middle(tab: BrowserTab) -> List<Bool> {
  window = tab.bounding_box(large_view())
  List.filled_by(31 * 31, index => {
    (x, y) = (F64(index % 31 - 15) * 12.0 + 0.5, F64(index / 31 - 15) * 12.0 + 0.5)
    is_neon(drawn_color(tab, window.width / 2.0 + x, window.height / 2.0 + y))
  })
}

test "the sign is fitted again when the window or a panel changes, until the lens is moved" {
  set_time_limit(20m)
  tab = open_page()
  tab.click("Sign")
  for (width, height, least_height) in [(780, 390, 230.0), (390, 780, 350.0)] {
    tab.resize(width, height)
    watch(tab, 3s)
    expect clear_sign(tab).height > least_height
  }

  // The unfolded key reaches down to where the sign was.
  tab.click("Key")
  watch(tab, 3s)
  expect 220.0 < clear_sign(tab).height < 350.0

  // The window's middle shows the same place after a resize, at the same scale.
  tab.click("Pause")
  draw(tab, [(200, 500), (200, 470)])
  tab.point_at(css(".controls"), 5.0, 5.0)
  watch(tab, 1s)
  before = around_middle(tab)
  tab.resize(780, 390)
  watch(tab, 3s)
  expect before.has(true) and around_middle(tab) == before
}

test "a tube that's bent is hung in sight, with its left electrode clear of the heading" {
  set_time_limit(20m)
  tab = open_page()
  tab.click("Bend a tube")
  wait(70ms)
  draw(tab, [(350, 180), (500, 450), (650, 180)])
  tab.point_at(css(".controls"), 5.0, 5.0)
  watch(tab, 3s)

  heading = tab.bounding_box(css("header"))
  expect clear_sign(tab).width > 300.0

  // A wire is too thin to have two gray pixels so far apart.
  var metal = List<F64>()
  for y in 0..240 by 4 {
    for x in 200..400 by 4 {
      pair = [x, x + 8].map(column => drawn_color(tab, F64(column), F64(y)))
      if pair.all(color => color.g > 55 and color.b > color.r) { metal.push(F64(x)) }
    }
  }

  expect metal.size >= 5 and metal.all(x => x > heading.x + heading.width)
}

test "a sign runs on in a window that's far too small, and is fitted again afterward" {
  set_time_limit(20m)
  tab = open_page()
  tab.type("Shape", "Martini")
  tab.resize(100, 60)
  wait(5s)
  tab.resize(1000, 640)
  watch(tab, 3s)
  expect clear_sign(tab).height > 350.0
  expect volts(tab) == 684 and tab.texts(css("dd.total")) == ["0"]

  rim = Area { left: 360, top: 121, right: 520, bottom: 121, spacing: 4 }
  olive = Area { left: 500, top: 240, right: 560, bottom: 250, spacing: 3 }
  stick = Area { left: 585, top: 70, right: 645, bottom: 70 }
  expect colors_in(tab, large_view(), rim).any(is_argon)
  expect colors_in(tab, large_view(), olive).any(is_krypton)
  expect colors_in(tab, large_view(), stick).any(is_neon)
}
