import test_tabs { BrowserTab, css, open_tab }
import ../helpers/pictures { Area, colors_in, is_neon, watch }
import ../helpers/reading { offers_own_sign, volts }
import ../helpers/visiting { draw, large_view, open_page, open_workbench, reload, small_view }

with test_tabs

// Its tube takes 426 V, when it's full of neon.
const letter_u = [(340, 100), (340, 400), (600, 400), (600, 100)]

test "a tube that was bent can be hung again after a look at another shape" {
  set_time_limit(2m)
  tab = open_workbench()
  draw(tab, letter_u)
  expect volts(tab) == 426
  tab.type("Shape", "Straight")
  tab.type("Shape", "Your own")
  expect volts(tab) == 426
}

type Mishap = other_shape | other_gas | given_up | short_line | canceled_line | reload

fn suffer(tab: BrowserTab, mishap: Mishap) {
  match mishap {
    :other_shape => tab.type("Shape", "Heart")
    :other_gas => for name in ["Argon", "Neon"] { tab.type("Gas", name) }
    :given_up | :short_line | :canceled_line => {
      tab.click("Bend a tube")
      tab.finger_down(large_view(), 340.0, 100.0)
      tab.finger_move(large_view(), 340.0, if mishap == :short_line { 120.0 } else { 400.0 })
      if mishap == :given_up { tab.press("escape") }
      if mishap == :canceled_line { tab.cancel_touch() } else { tab.finger_up() }
      tab.press("escape")
    }
    :reload => tab.reload()
  }
}

test "another shape, another gas, a line that comes to nothing or a reload doesn't lose Your own" {
  set_time_limit(20m)
  tab = open_workbench()
  expect not offers_own_sign(tab)
  draw(tab, [(340, 100), (340, 400)])
  expect offers_own_sign(tab) and volts(tab) == 168

  tab.click("Bend a tube")
  draw(tab, letter_u)
  for mishap in Mishap.all {
    suffer(tab, mishap)
    tab.type("Shape", "Straight")
    expect volts(tab) == 194
    tab.type("Shape", "Your own")
    expect volts(tab) == 426 and tab.value("Shape") == ""
  }
}

test "a person's own sign is saved with its gas, and refilling a ready-made one leaves it alone" {
  set_time_limit(5m)
  tab = open_workbench()
  draw(tab, letter_u)
  tab.type("Gas", "Argon")
  tab.type("Shape", "Heart")
  tab.type("Gas", "Helium")
  expect tab.value("Shape") == "heart"
  tab.reload()
  tab.type("Shape", "Your own")
  expect tab.value("Gas") == "argon" and volts(tab) == 299
}

test "a tube is kept until the page is closed, even if the browser can't save it" {
  set_time_limit(2m)
  tab = open_workbench()
  tab.set_storage_full(true)
  draw(tab, letter_u)
  tab.type("Shape", "Straight")
  tab.type("Shape", "Your own")
  expect volts(tab) == 426
}

test "a tube that was saved before corners were made even still hangs and lights" {
  set_time_limit(20m)
  tab = open_page(width: 900, height: 600)
  tab.store(
    :local,
    "pattern",
    `{"marks":[{"x":-121.875,"y":-113.75},{"x":0,"y":105.625},{"x":121.875,"y":-113.75}]}`,
  )

  reload(tab)
  tab.type("Shape", "Your own")
  watch(tab, 4s)
  across_arms = Area { left: 20, top: 95, right: 119, bottom: 95, spacing: 2 }
  expect colors_in(tab, small_view(), across_arms).any(is_neon)
  expect tab.value("Shape") == "" and tab.texts(css("dd.total")) == ["0"]
  expect tab.texts(css("dd"))[0] != "0"
}

test "a saved pattern that makes no tube isn't offered" {
  set_time_limit(2m)
  tab = open_tab("/")
  for (saved, is_offered) in [
    (`{"marks":[{"x":0,"y":0},{"x":100,"y":0}]}`, true),
    (`{"marks":[{"x":0,"y":0},{"x":10,"y":0}]}`, false),
    ("scribble", false),
  ] {
    tab.store(:local, "pattern", saved)
    expect offers_own_sign(tab) == is_offered
  }
}
