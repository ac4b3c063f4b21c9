// Taking a slice by a drag, and calling one off.
import test_tabs { css, wait }
import ./steps { advice, aim, color, cuts, is_ice, open_game, open_order, point, swipe }

with test_tabs

test "a drag slices off a piece for one cut, and Undo freezes it back on" {
  tab = open_game()
  swipe(tab, -60.0, 90.0, -60.0, 60.0)
  expect cuts(tab) == "2 cuts left" and tab.count(css(".cuts .spent")) == 1

  // The offcut is seen to leave, and has fallen away a second later.
  expect is_ice(color(tab, -108.0, 0.0))
  wait(1s)
  expect not is_ice(color(tab, -63.0, -50.0)) and is_ice(color(tab, -57.0, -50.0))
  tab.click("Undo")
  expect cuts(tab) == "3 cuts left" and is_ice(color(tab, -63.0, -50.0))
  expect tab.is_disabled("Undo")
}

test "a slice through the cherry or past the ice is explained, and costs nothing" {
  tab = open_game()
  swipe(tab, 28.0, 90.0, 28.0, -90.0)
  expect advice(tab) == "No slice may touch the cherry or its stem."
  swipe(tab, 120.0, 90.0, 120.0, -90.0)
  expect advice(tab) == "That line misses the ice." and cuts(tab) == "3 cuts left"
}

test "a slice through a cork or a stone is explained, and costs nothing" {
  (title, x, name) = each(("Champagne toast", 20.0, "cork"), ("Whisky tasting", -62.0, "stone"))
  tab = open_game()
  open_order(tab, title)
  swipe(tab, x, 90.0, x, -90.0)
  expect advice(tab) == "The blade can't go through the {name}. Slice to one side of it."
  expect tab.count(css(".cuts .spent")) == 0
}

test "the cuts run out, and a fresh block brings them all back" {
  tab = open_game()
  for x in [-90.0, -70.0, -50.0] { swipe(tab, x, 90.0, x, -90.0) }

  expect advice(tab)
    == "It could float upright, but would end at 56° right. That was your last cut, so undo one."
  swipe(tab, -30.0, 90.0, -30.0, -90.0)
  expect advice(tab) == "You have no cuts left. Undo a slice to get one back."
  expect cuts(tab) == "0 cuts left" and is_ice(color(tab, -40.0, -50.0))
  tab.click("Fresh block")
  expect cuts(tab) == "3 cuts left"
}

test "dragging back to the start calls off a slice" {
  tab = open_game()
  aim(tab, -60.0, 0.0, -60.0, 80.0)
  point(tab, -60.0, 4.0)
  tab.pointer_up()
  expect cuts(tab) == "3 cuts left"
}

test "Escape calls off a drag" {
  tab = open_game()
  aim(tab, -60.0, 90.0, -60.0, -90.0)
  tab.press("escape")
  tab.pointer_up()
  expect cuts(tab) == "3 cuts left"
}

test "Escape calls off a drag that has only just begun" {
  tab = open_game()
  aim(tab, -60.0, 90.0, -60.0, 85.0)
  tab.press("escape")
  point(tab, -60.0, -90.0)
  tab.pointer_up()
  expect cuts(tab) == "3 cuts left" and tab.texts(css(".goals small")) == ["100% left"]
}

test "after Escape it's as if there had been no drag, however far that went or came back" {
  set_time_limit(120s)
  tab = open_game()
  before = (advice(tab), cuts(tab))
  for farthest in [180.0, 14.0, 13.0, 0.0] {
    for last in [farthest, 0.0] {
      aim(tab, -60.0, 90.0, -60.0, 90.0 - farthest)
      point(tab, -60.0, 90.0 - last)
      expect advice(tab) != before.0
      tab.press("escape")
      point(tab, -60.0, -90.0)
      tab.pointer_up()
      expect (advice(tab), cuts(tab)) == before
    }
  }
}
