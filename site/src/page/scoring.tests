// Serving an order, and the stars that it earns.
import test_tabs { becomes_true, css, wait }
import ../orders { orders }
import ./steps {
  advice, carve_first_order, carve_first_order_for_two_stars, carve_picnic, drop_at_once, open_game,
  open_order, order_title, score, swipe,
}

with test_tabs

test "a drop that's watched to its end serves the order, and not before" {
  set_time_limit(120s)
  tab = open_game()
  carve_first_order(tab)
  tab.click("Drop it in")
  wait(1s)
  expect score(tab) == "0 / 30" and tab.texts(css("mark")) == ["ordered"]
  expect becomes_true(8s, () => tab.is_visible("Served!"))
  expect score(tab) == "3 / 30" and tab.texts(css("mark")) == ["passed"]
}

// This carving would pass in either tub.
test "choosing another tub calls off a drop, and neither tub gets its pass" {
  set_time_limit(120s)
  (first, second) = each(("Fierce", "Bitter"), ("Bitter", "Fierce"))
  tab = open_game()
  carve_first_order(tab)
  tab.click(css(".tubs b", text: first))
  tab.click("Drop it in")
  wait(1s)
  tab.click(css(".tubs b", text: second))
  wait(8s)
  expect tab.is_visible("Drop it in") and tab.texts(css("mark")) == ["ordered"]
  expect score(tab) == "0 / 30"
}

test "a drop plays on through a click on Hint and one on its own tub" {
  set_time_limit(120s)
  tab = open_game()
  carve_first_order(tab)
  tab.click("Drop it in")
  wait(1s)
  tab.click("Hint")
  tab.click(css(".tub-fierce"))
  expect becomes_true(8s, () => tab.is_visible("Served!"))
  expect advice(tab).starts_with("Lovely! The stem points 2° right") and score(tab) == "3 / 30"

  // Hints are only drawn on a hanging block, so that button still lifts out one that has landed.
  tab.click("Hide hints")
  expect tab.is_visible("Drop it in")
}

// The scales change with each frame, so they show if a drop has been moved on or begun again.
test "only a shift, Undo, Fresh block, another tub and another order call off a drop" {
  set_time_limit(120s)
  harmless: List<List<Text>> = [
    ["Hint", "Hide hints"],
    [css(".tub-fierce")],
    ["Slice 1"],
    ["Mute", "Unmute"],
    ["Help", "Close"],
    ["Orders", css(".orders b", text: "Afternoon tea")],
  ]

  tab = open_game()
  carve_first_order(tab)
  tab.click("Drop it in")
  wait(1s)
  before = tab.screen()

  // The other ten are the two shifts, Undo, Fresh block, Skip ahead, three tubs, and the disabled
  // numbers of two slices that haven't been taken. A new button must be tried too.
  expect tab.count(css("button")) == harmless.size + 10 and tab.count(css(".pick:disabled")) == 2
  for targets in harmless {
    for target in targets { tab.click(target) }

    expect tab.screen() == before
  }

  swipe(tab, -60.0, 90.0, -60.0, -90.0)
  for key in ["left", "right", "up", "down", "escape", "p"] { tab.press(key) }

  expect tab.screen() == before

  // The picnic is for the same tub as Afternoon tea.
  deliberate: List<List<Text>> = [
    [css(".tub-bitter"), css(".tub-fierce")],
    ["Shallower"],
    ["Deeper"],
    ["Undo"],
    ["Fresh block"],
    ["Orders", css(".orders b", text: "The picnic")],
  ]

  for targets in deliberate {
    expect tab.is_visible("Skip ahead")
    for target in targets { tab.click(target) }

    expect tab.is_visible("Drop it in") and score(tab) == "0 / 30"
    carve_first_order(tab)
    tab.click("Drop it in")
  }
}

test "a fresh block has none of the last one's passes" {
  tab = open_game()
  carve_first_order(tab)
  drop_at_once(tab)
  tab.click("Fresh block")
  expect tab.texts(css("mark")) == ["ordered"] and tab.count(css(".goals .earned")) == 0
}

// The first two carve the same order, for three stars and for two.
test "tabs whose drops overlap keep each other's best stars" {
  set_time_limit(120s)
  (better, worse, other) = (open_game(), open_game(), open_game())
  carve_first_order(better)
  carve_first_order_for_two_stars(worse)
  open_order(other, "The picnic")
  carve_picnic(other)
  for label in ["Drop it in", "Skip ahead"] {
    for tab in [better, worse, other] { tab.click(label) }
  }

  expect worse.count(css(".served .earned")) == 2
  worse.reload()
  for tab in [better, worse, other] { expect score(tab) == "6 / 30" }
}

test "a damaged save counts for nothing, and new stars are still kept" {
  set_time_limit(120s)
  tab = open_game()
  tab.store(:local, "progress", each(`{"best":{"tea":4}}`, `{"best":`))
  tab.reload()
  expect score(tab) == "0 / 30"
  carve_first_order(tab)
  drop_at_once(tab)
  tab.reload()
  expect score(tab) == "3 / 30"
}

test "one bad entry in a save costs no other order its stars" {
  set_time_limit(120s)
  tab = open_game()
  tab.store(:local, "progress", `{"best":{"tea":3,"picnic":7,"ski":2}}`)
  tab.reload()
  expect score(tab) == "5 / 30" and order_title(tab) == "The picnic"
  carve_picnic(tab)
  drop_at_once(tab)
  tab.reload()
  expect score(tab) == "8 / 30"
}

test "each order's saved stars stand or fall alone, whatever is beside them" {
  set_time_limit(120s)
  tab = open_game()
  too_deep = "[".repeat(200) + "]".repeat(200)
  for bad in ["4", "-1", "2.5", "1e999", "9".repeat(30), `"3"`, "null", "true", `{}`, too_deep] {
    for (entries, total) in [
      (`"tea":?,"picnic":1,"ski":2`, 3),
      (`"tea":3,"picnic":?,"ski":2.0`, 5),
      (`"tea":3,"picnic":1,"retired":?`, 4),
      (`"tea":1,"ski":1,"ski":?`, 2),
    ] {
      tab.store(:local, "progress", `{"best":{` + entries.replace("?", bad) + "}}")
      expect score(tab) == "{total} / 30"
    }
  }
}

test "once every order is served, the page opens at the first" {
  tab = open_game()
  entries = orders.map(order => `"` + order.id + `":2`).join(",")
  tab.store(:local, "progress", `{"best":{` + entries + "}}")
  tab.reload()
  expect order_title(tab) == "Afternoon tea" and score(tab) == "20 / 30"
  tab.click("Orders")
  expect tab.screen().contains("You've earned 20 of 30 stars.")
}
