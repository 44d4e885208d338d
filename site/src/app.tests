import math { tau }
import test_tabs { BrowserTab, TestColor, becomes_true, open_tab, wait }
import ./helpers/pictures {
  Area, colors_in, is_argon, is_atom, is_dark, is_electron, is_ion, is_krypton, is_lit_atom,
  is_neon, is_new_ion, is_trail, is_white, watch,
}
import ./helpers/visiting {
  add, bend, click_small_view, large_view, open_drawn_page, open_page, open_straight_tube,
  small_view,
}

with test_tabs

test "a browser without WebGPU is told so" {
  expect open_tab("/").is_visible("This page needs a browser that has WebGPU.")
}

test "the small view shows the lit cocktail, and a click there moves the lens" {
  set_time_limit(20m)
  tab = open_drawn_page()
  stem = Area { left: 119, top: 120, right: 119, bottom: 140 }
  expect colors_in(tab, small_view(), stem).count(is_neon) > 10
  expect not colors_in(tab, small_view(), stem).any(is_dark)
  expect is_dark(tab.color_at(small_view(), 20.0, 120.0))
  lit_wall = tab.color_at(small_view(), 108.0, 128.0)
  expect lit_wall.r > lit_wall.b + 25

  beside_stem = Area { left: 128, top: 128, right: 148, bottom: 128 }
  expect not colors_in(tab, small_view(), beside_stem).any(is_white)
  click_small_view(tab, 123, 130)
  watch(tab, 1s)
  expect colors_in(tab, small_view(), beside_stem).any(is_white)

  // The stem now runs down the middle of the large view. Old trails only fade in frames that are
  // drawn.
  wait(300ms)
  middle = Area { left: 450, top: 0, right: 450, bottom: 590, spacing: 10 }
  expect colors_in(tab, large_view(), middle).any(color => color.r > 130)
  expect colors_in(tab, large_view(), Area { ..middle, left: 100, right: 100 }).all(is_dark)
}

test "each of the martini's tubes has its own color, on the wall too, and the stick is in front" {
  set_time_limit(20m)
  tab = open_page()
  tab.type("Shape", "Martini")
  watch(tab, 8s)
  rim = colors_in(tab, large_view(), Area {
    left: 360,
    top: 121,
    right: 520,
    bottom: 121,
    spacing: 4,
  })

  expect rim.count(is_argon) > 30
  olive = Area { left: 500, top: 240, right: 560, bottom: 250, spacing: 3 }
  expect colors_in(tab, large_view(), olive).any(is_krypton)
  crossing = colors_in(tab, large_view(), Area { left: 580, top: 117, right: 588, bottom: 125 })
  expect crossing.all(color => color.r > color.b + 40)

  (by_stem, by_stick) =
    (tab.color_at(large_view(), 500.0, 390.0), tab.color_at(large_view(), 598.0, 55.0))
  expect by_stem.b > by_stem.r + 25 and by_stick.r > by_stick.b + 25
}

fn is_outline(color: TestColor) -> Bool { min(color.r, color.g) > max(color.b + 40, 140) }

test "the small view outlines the chosen tube, if there are several" {
  set_time_limit(20m)
  tab = open_drawn_page()
  tab.click("Pause")
  stem = Area { left: 105, top: 135, right: 133, bottom: 135 }
  stick = Area { left: 135, top: 30, right: 165, bottom: 30 }
  expect not colors_in(tab, small_view(), stem).any(is_outline)

  tab.set_gpu_drawing(false)
  tab.type("Shape", "Martini")
  for (name, expected) in [("Tube 1", [true, false]), ("Tube 3", [false, true])] {
    tab.type("Tube", name)
    watch(tab, 100ms)
    expect [stem, stick].map(area => colors_in(tab, small_view(), area).any(is_outline)) == expected
  }
}

test "the sign is drawn again after the GPU is lost" {
  set_time_limit(20m)
  tab = open_drawn_page()
  tab.lose_gpu(missing_for: 1s)
  watch(tab, 2.2s)
  expect colors_in(tab, small_view(), Area { left: 119, top: 120, right: 119, bottom: 140 })
    .any(is_neon)
}

test "the lens shows each kind of particle inside the tube, and only photons outside it" {
  set_time_limit(20m)
  tab = open_drawn_page()

  // The cathode's face is at x = 191, and the first band is about 150 pixels from it.
  dark_space =
    colors_in(tab, large_view(), Area { left: 194, top: 166, right: 236, bottom: 281, spacing: 3 })
  expect dark_space.any(is_electron) and dark_space.count(is_atom) > 10
  expect not dark_space.any(is_lit_atom)
  band =
    colors_in(tab, large_view(), Area { left: 296, top: 134, right: 416, bottom: 281, spacing: 4 })
  expect band.any(is_lit_atom) and band.any(is_new_ion) and band.count(is_neon) > band.size / 4

  // Trails cover much more of the next dark gap than the electrons alone would.
  gap = colors_in(tab, large_view(), Area {
    left: 480,
    top: 140,
    right: 620,
    bottom: 266,
    spacing: 7,
  })

  expect gap.count(color => color.b > color.r + 30) > gap.size / 6

  glass = colors_in(tab, large_view(), Area { left: 450, top: 292, right: 550, bottom: 293 })
  expect glass.count(is_electron) > 20
  cathode = tab.color_at(large_view(), 76.0, 191.0)
  expect 70 < cathode.r < cathode.b < 150
  expect is_electron(tab.color_at(large_view(), 76.0, 206.0))

  outside =
    colors_in(tab, large_view(), Area { left: 366, top: 321, right: 616, bottom: 381, spacing: 3 })
  expect outside.count(color => color.r > 130) < outside.size / 20
  expect not outside.any(is_electron) and not outside.any(is_ion)

  // Before long, a photon from the first band crosses a line just outside the glass.
  line = Area { left: 266, top: 310, right: 426, bottom: 310, spacing: 2 }
  expect becomes_true(1.5s, () => colors_in(tab, large_view(), line).any(color => color.r > 130))
}

fn look_inside(tab: BrowserTab, x: Int, y: Int) {
  wait(12s)
  click_small_view(tab, x, y)
  watch(tab, 2s)
}

fn is_bright_particle(color: TestColor) -> Bool { is_electron(color) or is_lit_atom(color) }

test "at the join of a ring, nothing shines on the anode, and the gas on each side of it does" {
  set_time_limit(20m)
  tab = open_page()
  circle = List.filled_by(73, step => {
    angle = F64(step) / 72.0 * tau
    ((500.0 + 130.0 * angle.sin()).to_int_clamped(), (280.0 - 130.0 * angle.cos()).to_int_clamped())
  })

  bend(tab, circle)
  look_inside(tab, 119, 28)
  metal =
    colors_in(tab, large_view(), Area { left: 560, top: 240, right: 700, bottom: 350, spacing: 3 })

  // The plus on the anode is an ion's color, and shows that this is the metal.
  expect metal.any(is_ion) and not metal.any(is_bright_particle)
  for (left, top) in [(360, 250), (780, 300)] {
    gas = Area { left, top, right: left + 120, bottom: top + 120, spacing: 3 }
    expect colors_in(tab, large_view(), gas).any(is_bright_particle)
  }
}

test "an anode that lies over another tube hides that tube's particles" {
  set_time_limit(20m)
  tab = open_page()
  bend(tab, [(340, 300), (660, 300)])
  add(tab, [(500, 100), (500, 291)])
  look_inside(tab, 119, 160)
  metal =
    colors_in(tab, large_view(), Area { left: 440, top: 350, right: 560, bottom: 470, spacing: 3 })
  expect metal.any(is_ion) and not metal.any(is_bright_particle)
  gas = Area { left: 240, top: 330, right: 380, bottom: 450, spacing: 3 }
  expect colors_in(tab, large_view(), gas).any(is_bright_particle)
}

test "electrons come to the cathode along a wire" {
  set_time_limit(20m)
  tab = open_drawn_page()
  tab.resize(1200, 600)
  wait(70ms)
  wire = Area { left: 46, top: 204, right: 116, bottom: 222, spacing: 3 }
  expect colors_in(tab, large_view(), wire).any(is_electron)
}

test "a tube that's refilled has none of the old one's trails" {
  set_time_limit(20m)
  tab = open_drawn_page()
  gap = Area { left: 480, top: 140, right: 620, bottom: 266, spacing: 7 }
  tab.click("Pause")
  expect colors_in(tab, large_view(), gap).count(is_trail) > 20

  tab.type("Gas", "Argon")
  wait(70ms)
  expect colors_in(tab, large_view(), gap).count(is_trail) == 0
}

// The straight tube, paused, with fresh trails in it. The window is small so that it's quick to
// draw.
fn open_paused_bands() -> BrowserTab {
  tab = open_straight_tube()
  tab.resize(480, 320)
  tab.click("Bands")
  watch(tab, 4s)
  wait(100ms)
  tab.click("Pause")
  tab
}

// The tube runs from y = 117 to y = 203.
fn has_trails_on_wall(tab: BrowserTab) -> Bool {
  above = Area { left: 0, top: 0, right: 479, bottom: 80, spacing: 20 }
  wall = colors_in(tab, large_view(), above)
    + colors_in(tab, large_view(), Area { ..above, top: 239, bottom: 319 })
  wall.any(color => color.b > color.r + 25)
}

test "wherever the lens has been during a pause, it comes back to no trails on the wall" {
  set_time_limit(20m)
  tab = open_paused_bands()
  expect not has_trails_on_wall(tab)
  (detour, filling) = each(("Sign", "Neon"), ("Bend a tube", "Neon"), ("Bend a tube", "Argon"))
  tab.click(detour)
  wait(140ms)
  tab.type("Gas", filling)
  wait(70ms)
  tab.click("Bands")
  wait(800ms)
  expect not has_trails_on_wall(tab)
}
