// Playing with the keys.
import test_tabs { css }
import ./steps { advice, aim, color, cuts, is_ice, open_game, point, score }

with test_tabs

// The blade starts level, 60 mm above the middle. Swung a quarter turn and moved out by 10 mm, it
// leaves 175 of the block's 210.
test "the keys aim, slice and undo" {
  set_time_limit(120s)
  tab = open_game()
  tab.key_down("left")
  for _ in 0..45 { tab.key_repeat("left") }

  tab.key_up("left")
  for _ in 0..5 { tab.press("up") }

  tab.press("enter")
  expect cuts(tab) == "2 cuts left" and tab.texts(css(".goals small")) == ["83% left"]
  expect is_ice(color(tab, -67.0, 0.0)) and not is_ice(color(tab, -73.0, 0.0))
  tab.press("ctrl+z")
  expect cuts(tab) == "3 cuts left"
}

test "Escape calls off a drag" {
  tab = open_game()
  aim(tab, -60.0, 90.0, -60.0, -90.0)
  tab.press("escape")
  tab.pointer_up()
  expect cuts(tab) == "3 cuts left"
}

test "Escape calls off a drag that has only just begun" {
  tab = open_game()
  aim(tab, -60.0, 90.0, -60.0, 85.0)
  tab.press("escape")
  point(tab, -60.0, -90.0)
  tab.pointer_up()
  expect cuts(tab) == "3 cuts left" and tab.texts(css(".goals small")) == ["100% left"]
}

test "after Escape it's as if there had been no drag, however far that went or came back" {
  set_time_limit(120s)
  tab = open_game()
  before = (advice(tab), cuts(tab))
  for farthest in [180.0, 14.0, 13.0, 0.0] {
    for last in [farthest, 0.0] {
      aim(tab, -60.0, 90.0, -60.0, 90.0 - farthest)
      point(tab, -60.0, 90.0 - last)
      expect advice(tab) != before.0
      tab.press("escape")
      point(tab, -60.0, -90.0)
      tab.pointer_up()
      expect (advice(tab), cuts(tab)) == before
    }
  }
}

test "a winning slice that's only being aimed isn't what gets dropped" {
  tab = open_game()
  aim(tab, 17.0, 90.0, 127.0, -50.0)
  tab.press("d")
  tab.pointer_up()
  tab.press("d")
  expect tab.is_visible("Lift it out") and cuts(tab) == "3 cuts left" and score(tab) == "0 / 30"
}

test "the keys don't play while the help is open" {
  tab = open_game()
  tab.click("Help")
  tab.press("d")
  expect tab.is_visible("Move the blade in")
  tab.click("Close")
  expect tab.is_visible("Drop it in")
}

// A window of 1280 × 800 is 640 × 400 to someone who zooms to 200%.
test "the help lists the keys in a narrow window" {
  tab = open_game()
  tab.resize(640, 400)
  tab.click("Help")
  expect tab.is_visible("Pick up the blade, or swing it left")
}
