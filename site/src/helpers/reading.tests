// Reading the page's figures, what it has saved, and where its panels are.
import test_tabs { BoundingBox, BrowserTab, css }

pub fn volts(tab: BrowserTab) -> Int {
  figure = tab.texts(css(".dial b"))[0].strip_suffix(" V") else panic("the voltage has no unit")
  figure.replace(",", "").to_int() else never
}

pub fn pace(tab: BrowserTab) -> Text {
  tab.texts(css(`[aria-label="Pace"] [aria-pressed="true"]`)).join(" and ")
}

pub fn magnification(tab: BrowserTab) -> Text {
  tab.texts(css(`[aria-label="Magnification"] [aria-pressed="true"]`)).join(" and ")
}

pub fn tube_count(tab: BrowserTab) -> Int { tab.count(css(`[aria-label="Tube"] option`)) }

pub fn chosen_number(tab: BrowserTab) -> Int { (tab.value("Tube").to_int() else never) + 1 }

// Each tube's gas. This leaves the last one chosen.
pub fn gases(tab: BrowserTab) -> Text {
  names = List.filled_by(tube_count(tab), index => {
    tab.type("Tube", "Tube {index + 1}")
    tab.value("Gas")
  })

  names.join(" ")
}

// The balance's four figures: in the gas, on the walls, out by the wires, and the total.
pub fn charges(tab: BrowserTab) -> List<Int> {
  tab.texts(css("dd")).map(text => text.replace("−", "-").replace(",", "").to_int() else never)
}

// A tube that has just been restarted shows less than a tenth of this.
pub fn has_run_long(tab: BrowserTab) -> Bool { charges(tab)[2] > 250 }

pub fn offers_own_sign(tab: BrowserTab) -> Bool {
  offers = tab.count(css("option", text: "Your own"))
  expect offers <= 1
  offers == 1
}

pub fn saved(tab: BrowserTab) -> Text? { tab.stored(:local, "pattern") }

// ## The panels

// These include the smallest window on each side of the style sheets' limits.
pub const window_sizes = [
  (320, 500), (360, 640), (390, 780), (480, 320), (568, 320), (667, 290), (700, 481), (701, 481),
  (701, 561), (780, 390), (844, 290), (1280, 800),
]

pub fn panel_boxes(tab: BrowserTab) -> List<BoundingBox> {
  [css("header"), css("aside"), css(".controls")].map(panel => tab.bounding_box(panel))
}

// Whether one box is inside another, give or take a pixel for rounding.
pub fn holds(outer: BoundingBox, inner: BoundingBox) -> Bool {
  outer.x - 1.0 <= inner.x
    and outer.y - 1.0 <= inner.y
    and inner.x + inner.width <= outer.x + outer.width + 1.0
    and inner.y + inner.height <= outer.y + outer.height + 1.0
}

pub fn expect_panels_apart(tab: BrowserTab) {
  panels = panel_boxes(tab)
  for index, panel in panels {
    expect not panels[..index].any(other => other.overlaps(panel))
  }
}
