import test_tabs { css }
import ./playing { color, is_cherry, is_ice, open_game }

with test_tabs

test "the first order's block hangs over the tub, with its cherry" {
  tab = open_game()
  expect tab.texts(css("h2")) == ["Afternoon tea"]
  expect is_cherry(color(tab, 28.0, 38.0))
  expect is_ice(color(tab, 102.0, -67.0)) and not is_ice(color(tab, 108.0, -67.0))
}
