// The page as a whole. The tests of each of its rules are in page/.
import test_tabs { becomes_true, css }
import ./page/steps {
  advice, carved_tea, color, is_cherry, is_ice, open_game, order_title, score, standing, swipe,
}

with test_tabs

test "the first order's block hangs over the tub, with its cherry" {
  tab = open_game()
  expect order_title(tab) == "Afternoon tea"
  expect is_cherry(color(tab, 28.0, 38.0))
  expect is_ice(color(tab, 102.0, -67.0)) and not is_ice(color(tab, 108.0, -67.0))
}

// The drag goes between the ends of the purple line, give or take a few millimeters.
test "the README's example earns three stars, in the words that it quotes" {
  set_time_limit(120s)
  tab = open_game()
  expect order_title(tab) == "Afternoon tea" and score(tab) == "0 / 30"
  tab.click("Hint")
  expect advice(tab) == "On a fresh block, the chef would slice along the purple line."
  swipe(tab, -23.0, 137.0, 131.0, -51.0)
  expect standing(tab) == carved_tea and advice(tab) == "That looks promising. Drop it in!"
  tab.click("Drop it in")
  expect becomes_true(15s, () => tab.is_visible("Served!"))
  expect advice(tab) == "Lovely! The stem points 2° right, and the cherry is 32 mm clear."
  expect tab.count(css(".served .earned")) == 3 and score(tab) == "3 / 30"
  expect tab.is_visible("Next order") and tab.is_visible("Help")
}

test "random clicks and keys never break the page" {
  set_time_limit(120s)
  open_game().run_random_steps(60)
}
