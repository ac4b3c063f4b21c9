// Watching a drop, and what calls one off.
import test_tabs { becomes_true, css, wait }
import ./steps {
  advice, aim, carve_first_order, color, cuts, drop_at_once, is_cherry, is_ice, open_game, score,
  swipe,
}

with test_tabs

// The block is 210 × 140 × 50 mm of ice, which is 1,348 g, and the cherry adds 2 g.
test "an uncut block falls, is nudged, and rests crooked in its own weight of brine" {
  tab = open_game()
  tab.click("Drop it in")
  expect tab.texts(css(".scales dd")) == ["1,350 g", "0 g"]
  expect becomes_true(5s, () => advice(tab) == "Does it come back after a nudge?")
  expect becomes_true(5s, () => tab.is_visible("Lift it out"))
  expect advice(tab) == "Not yet. The stem points 24° right, and the cherry is 15 mm clear."
  expect tab.texts(css(".scales dd")) == ["1,350 g", "1,350 g"]
  tab.click("Lift it out")
  expect tab.count(css(".scales")) == 0 and tab.count(css(".goals .earned")) == 0
}

// The camera centers the block's origin, which takes 35 off each y. Turned by 22°, the cherry goes
// from (28, 38) to (12, 46).
test "a carved block is drawn rolled over, until it's lifted out" {
  tab = open_game()
  carve_first_order(tab)
  drop_at_once(tab)
  expect advice(tab).starts_with("Lovely! The stem points 2° right")
  wait(1s)
  expect is_cherry(color(tab, 12.0, 11.0)) and not is_cherry(color(tab, 28.0, 38.0))

  // The ring has turned too, and brought its bubble to the top.
  expect is_ice(color(tab, -4.0, 117.0))
  tab.click("Keep carving")
  wait(1s)
  expect is_cherry(color(tab, 28.0, 38.0))
}

test "a block can't be sliced in the tub, and Undo calls off its drop" {
  tab = open_game()
  carve_first_order(tab)
  tab.double_click("Drop it in")
  swipe(tab, -60.0, 90.0, -60.0, -90.0)
  expect cuts(tab) == "2 cuts left" and tab.is_visible("Skip ahead")
  tab.click("Undo")
  wait(1s)
  expect cuts(tab) == "3 cuts left" and tab.is_visible("Drop it in")
}

test "a pass in a practice tub leads back to the ordered one" {
  tab = open_game()
  carve_first_order(tab)
  tab.click(css(".tub-bitter"))
  expect advice(tab)
    == "That looks promising. The bitter tub is only for practice. This order is for fierce brine."
  drop_at_once(tab)
  tab.click("To the fierce tub")
  expect tab.attribute(css(".tub-fierce"), "aria-pressed") == "true"
}

test "a drop that's watched to its end serves the order, and not before" {
  set_time_limit(120s)
  tab = open_game()
  carve_first_order(tab)
  tab.click("Drop it in")
  wait(1s)
  expect score(tab) == "0 / 30" and tab.texts(css("mark")) == ["ordered"]
  expect becomes_true(8s, () => tab.is_visible("Served!"))
  expect score(tab) == "3 / 30" and tab.texts(css("mark")) == ["passed"]
}

// This carving would pass in either tub.
test "choosing another tub calls off a drop, and neither tub gets its pass" {
  set_time_limit(120s)
  (first, second) = each(("Fierce", "Bitter"), ("Bitter", "Fierce"))
  tab = open_game()
  carve_first_order(tab)
  tab.click(css(".tubs b", text: first))
  tab.click("Drop it in")
  wait(1s)
  tab.click(css(".tubs b", text: second))
  wait(8s)
  expect tab.is_visible("Drop it in") and tab.texts(css("mark")) == ["ordered"]
  expect score(tab) == "0 / 30"
}

test "a drop plays on through a click on Hint and one on its own tub" {
  set_time_limit(120s)
  tab = open_game()
  carve_first_order(tab)
  tab.click("Drop it in")
  wait(1s)
  tab.click("Hint")
  tab.click(css(".tub-fierce"))
  expect becomes_true(8s, () => tab.is_visible("Served!"))
  expect advice(tab).starts_with("Lovely! The stem points 2° right") and score(tab) == "3 / 30"

  // Hints are only drawn on a hanging block, so that button still lifts out one that has landed.
  tab.click("Hide hints")
  expect tab.is_visible("Drop it in")
}

// The scales change with each frame, so they show if a drop has been moved on or begun again.
test "only a shift, Undo, Fresh block, another tub and another order call off a drop" {
  set_time_limit(120s)
  harmless: List<List<Text>> = [
    ["Hint", "Hide hints"],
    [css(".tub-fierce")],
    ["Slice 1"],
    ["Mute", "Unmute"],
    ["Help", "Close"],
    ["Orders", css(".orders b", text: "Afternoon tea")],
  ]

  tab = open_game()
  carve_first_order(tab)
  tab.click("Drop it in")
  wait(1s)
  before = tab.screen()

  // The other ten are the two shifts, Undo, Fresh block, Skip ahead, three tubs, and the disabled
  // numbers of two slices that haven't been taken. A new button must be tried too.
  expect tab.count(css("button")) == harmless.size + 10 and tab.count(css(".pick:disabled")) == 2
  for targets in harmless {
    for target in targets { tab.click(target) }

    expect tab.screen() == before
  }

  swipe(tab, -60.0, 90.0, -60.0, -90.0)
  for key in ["left", "right", "up", "down", "escape", "p"] { tab.press(key) }

  expect tab.screen() == before

  // The picnic is for the same tub as Afternoon tea.
  deliberate: List<List<Text>> = [
    [css(".tub-bitter"), css(".tub-fierce")],
    ["Shallower"],
    ["Deeper"],
    ["Undo"],
    ["Fresh block"],
    ["Orders", css(".orders b", text: "The picnic")],
  ]

  for targets in deliberate {
    expect tab.is_visible("Skip ahead")
    for target in targets { tab.click(target) }

    expect tab.is_visible("Drop it in") and score(tab) == "0 / 30"
    carve_first_order(tab)
    tab.click("Drop it in")
  }
}

test "a winning slice that's only being aimed isn't what gets dropped" {
  tab = open_game()
  aim(tab, 17.0, 90.0, 127.0, -50.0)
  tab.press("d")
  tab.pointer_up()
  tab.press("d")
  expect tab.is_visible("Lift it out") and cuts(tab) == "3 cuts left" and score(tab) == "0 / 30"
}
