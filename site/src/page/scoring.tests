// Serving an order, and the stars that it earns.
import test_tabs { becomes_true, css, wait }
import ./steps { advice, carve_first_order, drop_at_once, open_game, score, swipe }

with test_tabs

test "a drop that's watched to its end serves the order, and not before" {
  set_time_limit(120s)
  tab = open_game()
  carve_first_order(tab)
  tab.click("Drop it in")
  wait(1s)
  expect score(tab) == "0 / 30" and tab.texts(css("mark")) == ["ordered"]
  expect becomes_true(8s, () => tab.is_visible("Served!"))
  expect score(tab) == "3 / 30" and tab.texts(css("mark")) == ["passed"]
}

// This carving would pass in either tub.
test "choosing another tub calls off a drop, and neither tub gets its pass" {
  set_time_limit(120s)
  (first, second) = each(("Fierce", "Bitter"), ("Bitter", "Fierce"))
  tab = open_game()
  carve_first_order(tab)
  tab.click(css(".tubs b", text: first))
  tab.click("Drop it in")
  wait(1s)
  tab.click(css(".tubs b", text: second))
  wait(8s)
  expect tab.is_visible("Drop it in") and tab.texts(css("mark")) == ["ordered"]
  expect score(tab) == "0 / 30"
}

test "a drop plays on through a click on Hint and one on its own tub" {
  set_time_limit(120s)
  tab = open_game()
  carve_first_order(tab)
  tab.click("Drop it in")
  wait(1s)
  tab.click("Hint")
  tab.click(css(".tub-fierce"))
  expect becomes_true(8s, () => tab.is_visible("Served!"))
  expect advice(tab).starts_with("Lovely! The stem points 2° right") and score(tab) == "3 / 30"

  // Hints are only drawn on a hanging block, so that button still lifts out one that has landed.
  tab.click("Hide hints")
  expect tab.is_visible("Drop it in")
}

// The scales change with each frame, so they show if a drop has been moved on or begun again.
test "only a shift, Undo, Fresh block, another tub and another order call off a drop" {
  set_time_limit(120s)
  harmless: List<List<Text>> = [
    ["Hint", "Hide hints"],
    [css(".tub-fierce")],
    ["Slice 1"],
    ["Mute", "Unmute"],
    ["Help", "Close"],
    ["Orders", css(".orders b", text: "Afternoon tea")],
  ]

  tab = open_game()
  carve_first_order(tab)
  tab.click("Drop it in")
  wait(1s)
  before = tab.screen()

  // The other ten are the two shifts, Undo, Fresh block, Skip ahead, three tubs, and the disabled
  // numbers of two slices that haven't been taken. A new button must be tried too.
  expect tab.count(css("button")) == harmless.size + 10 and tab.count(css(".pick:disabled")) == 2
  for targets in harmless {
    for target in targets { tab.click(target) }

    expect tab.screen() == before
  }

  swipe(tab, -60.0, 90.0, -60.0, -90.0)
  for key in ["left", "right", "up", "down", "escape", "p"] { tab.press(key) }

  expect tab.screen() == before

  // The picnic is for the same tub as Afternoon tea.
  deliberate: List<List<Text>> = [
    [css(".tub-bitter"), css(".tub-fierce")],
    ["Shallower"],
    ["Deeper"],
    ["Undo"],
    ["Fresh block"],
    ["Orders", css(".orders b", text: "The picnic")],
  ]

  for targets in deliberate {
    expect tab.is_visible("Skip ahead")
    for target in targets { tab.click(target) }

    expect tab.is_visible("Drop it in") and score(tab) == "0 / 30"
    carve_first_order(tab)
    tab.click("Drop it in")
  }
}

test "a fresh block has none of the last one's passes" {
  tab = open_game()
  carve_first_order(tab)
  drop_at_once(tab)
  tab.click("Fresh block")
  expect tab.texts(css("mark")) == ["ordered"] and tab.count(css(".goals .earned")) == 0
}
