// Playing with the keys.
import test_tabs { css }
import ./steps {
  color, cuts, half_done_twins, is_ice, open_game, open_twins_and_pass_salty, standing,
}

with test_tabs

// The blade starts level, 60 mm above the middle. Swung a quarter turn and moved out by 10 mm, it
// leaves 175 of the block's 210.
test "the keys aim, slice and undo" {
  set_time_limit(120s)
  tab = open_game()
  tab.key_down("left")
  for _ in 0..45 { tab.key_repeat("left") }

  tab.key_up("left")
  for _ in 0..5 { tab.press("up") }

  tab.press("enter")
  expect cuts(tab) == "2 cuts left" and tab.texts(css(".goals small")) == ["83% left"]
  expect is_ice(color(tab, -67.0, 0.0)) and not is_ice(color(tab, -73.0, 0.0))
  tab.press("ctrl+z")
  expect cuts(tab) == "3 cuts left"
}

test "the keys don't play while the help is open" {
  tab = open_game()
  tab.click("Help")
  tab.press("d")
  expect tab.is_visible("Move the blade in")
  tab.click("Close")
  expect tab.is_visible("Drop it in")
}

test "D lifts a block out over the same tub, though the main button would go on to the next" {
  set_time_limit(120s)
  tab = open_game()
  open_twins_and_pass_salty(tab)
  expect tab.is_visible("To the fierce tub")
  tab.press("d")
  expect tab.name_of(css("canvas")) == "A block of ice, over the salty tub"
  expect standing(tab) == half_done_twins and tab.is_visible("Drop it in")
}
