// The page as a whole. The tests of each of its rules are in page/.
import test_tabs
import ./page/steps { color, is_cherry, is_ice, open_game, order_title }

with test_tabs

test "the first order's block hangs over the tub, with its cherry" {
  tab = open_game()
  expect order_title(tab) == "Afternoon tea"
  expect is_cherry(color(tab, 28.0, 38.0))
  expect is_ice(color(tab, 102.0, -67.0)) and not is_ice(color(tab, 108.0, -67.0))
}

test "random clicks and keys never break the page" {
  set_time_limit(120s)
  open_game().run_random_steps(60)
}
