// What the page says and shows of a block that's too heavy to float.
import test_tabs { BrowserTab, TestColor, css, wait }
import ../block { Material }
import ../creation { Plan }
import ../design { Design, Inset }
import ../entry { Entry }
import ../samples { tea_design }
import ../slice { Point }
import ./steps {
  advice, color, drop_at_once, fill_in, new_order, open_game, open_order, open_own, score,
  store_own, swipe,
}

with test_tabs

fn is_sunken_ice(seen: TestColor) -> Bool { seen.r > 70 and seen.g > 120 and seen.b > 155 }
fn is_deep_brine(seen: TestColor) -> Bool { seen.r < 30 and seen.g < 60 and seen.b < 90 }
fn is_stone(seen: TestColor) -> Bool { 45 < seen.r < 100 and seen.g < 115 and seen.b < 135 }
fn is_cork(seen: TestColor) -> Bool { seen.r > 100 and seen.r > seen.b + 20 }

// The camera centers the block's origin, which takes 35 off each y.
fn sunken(tab: BrowserTab, x: F64, y: F64) -> TestColor { color(tab, x, y - 35.0) }

fn inset(material: Material, x: i8, y: i8) -> Inset {
  Inset { material, center: Point(x, y), radius: 25 }
}

fn carve_for_mild_tub(tab: BrowserTab, insets: List<Inset>) {
  design = Design { ..tea_design, cherry: Point(0, 38), stem: 0, insets, tubs: [:mild] }
  store_own(tab, 1, Entry { plan: Plan { title: "Heavy", design } })
  open_own(tab, "Heavy")
  tab.click("Carve")
}

test "a block is said to sink before its drop, and its whole outline and stones show after it" {
  set_time_limit(120s)
  tab = open_game()
  new_order(tab)
  for (number, x) in [(1, -70), (2, 70)] {
    tab.click("Add a stone")
    fill_in(tab, [("Stone {number} x", x), ("Stone {number} y", -30), ("Radius {number}", 25)])
  }

  for target in ["Mild", "Fierce", "Carve"] { tab.click(target) }

  expect advice(tab) == "It would sink. There's too little ice to carry the stone."
  tab.click("Drop it in")
  wait(5s)
  expect advice(tab) == "It sank! There's too little ice to carry the stone."
  for (x, y) in [(1.0, 1.0), (1.0, -1.0), (-1.0, 1.0), (-1.0, -1.0)] {
    expect is_sunken_ice(sunken(tab, x * 100.0, y * 65.0))
    expect is_deep_brine(sunken(tab, x * 110.0, y * 75.0))
  }

  expect is_stone(sunken(tab, -70.0, -30.0)) and is_stone(sunken(tab, 70.0, -30.0))
}

test "a cork stays in view too" {
  set_time_limit(120s)
  tab = open_game()
  cork = Inset { ..inset(:cork, 0, 0), radius: 10 }
  carve_for_mild_tub(tab, [inset(:stone, -70, -30), inset(:stone, 70, -30), cork])
  for target in ["Drop it in", "Skip ahead"] { tab.click(target) }

  wait(1s)
  expect is_cork(sunken(tab, 0.0, 0.0)) and is_sunken_ice(sunken(tab, 0.0, -20.0))
}

// What's left is about 160 × 110 mm, with three stones in it. It ends far below where it first goes
// under.
test "a block that sinks fast stays in the middle of the picture all the way down" {
  set_time_limit(120s)
  tab = open_game()
  carve_for_mild_tub(tab, [inset(:stone, -52, 0), inset(:stone, 0, -12), inset(:stone, 52, 0)])
  for x in [-80.0, 80.0] { swipe(tab, x, 90.0, x, -90.0) }

  swipe(tab, -90.0, -40.0, 90.0, -40.0)
  tab.click("Drop it in")
  wait(1s)
  for _ in 0..12 {
    expect is_sunken_ice(sunken(tab, 40.0, 27.0))
    wait(100ms)
  }
}

test "a stone sinks a block that's been whittled too far" {
  tab = open_game()
  open_order(tab, "Whisky tasting")
  swipe(tab, -15.0, 100.0, -15.0, -100.0)
  swipe(tab, -120.0, -30.0, 0.0, -30.0)
  tab.click(css(".tub-mild"))
  expect not tab.is_visible("There are none.")
  swipe(tab, -82.0, 100.0, -82.0, -100.0)
  drop_at_once(tab)
  expect advice(tab) == "It sank! There's too little ice to carry the stone."
  expect tab.is_visible("There are none.") and score(tab) == "0 / 30"
}
