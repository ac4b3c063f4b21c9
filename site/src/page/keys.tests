// Playing with the keys.
import test_tabs { css }
import ./steps { color, cuts, is_ice, open_game }

with test_tabs

// The blade starts level, 60 mm above the middle. Swung a quarter turn and moved out by 10 mm, it
// leaves 175 of the block's 210.
test "the keys aim, slice and undo" {
  set_time_limit(120s)
  tab = open_game()
  tab.key_down("left")
  for _ in 0..45 { tab.key_repeat("left") }

  tab.key_up("left")
  for _ in 0..5 { tab.press("up") }

  tab.press("enter")
  expect cuts(tab) == "2 cuts left" and tab.texts(css(".goals small")) == ["83% left"]
  expect is_ice(color(tab, -67.0, 0.0)) and not is_ice(color(tab, -73.0, 0.0))
  tab.press("ctrl+z")
  expect cuts(tab) == "3 cuts left"
}

test "the keys don't play while the help is open" {
  tab = open_game()
  tab.click("Help")
  tab.press("d")
  expect tab.is_visible("Move the blade in")
  tab.click("Close")
  expect tab.is_visible("Drop it in")
}
