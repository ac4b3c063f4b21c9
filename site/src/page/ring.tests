// The ring, and the list of stable angles.
import test_tabs { css }
import ../vector { toward }
import ./steps {
  advice, aim, angles, color, cuts, is_green, is_ice, is_unlit, open_game, open_order,
}

with test_tabs

// The block is 210 × 140 and weighs 27,005. So it sinks 83 mm in the fierce tub and 117 mm in the
// mild one, and the bottom of the cherry is 98 mm up. Upside down, that's 22 mm. The stem is on the
// grid, 9 across and 20 up, which is 24°.
test "the ticket lists the stable angles, which change with the salt" {
  tab = open_game()
  expect angles(tab)
    == ["Stem 24° right", "Cherry 15 mm clear", "Stem 156° left", "Cherry 61 mm too low"]
  expect tab.texts(css(".tubs button:has(mark) b")) == ["Fierce"]
  tab.click(css(".tub-mild"))
  expect angles(tab)[1] == "Cherry 19 mm too low"
}

test "the ring has a bubble above and below a flat block, and none beside it" {
  tab = open_game()
  expect is_ice(color(tab, -5.0, 153.0)) and is_ice(color(tab, -5.0, -143.0))
  expect not is_ice(color(tab, 143.0, 5.0)) and not is_ice(color(tab, -153.0, 5.0))
}

// A bubble's rim is 165 mm from the middle at its farthest, and is green if its angle would pass.
test "a lopsided block has a bubble for each angle in its list, and only the passing one is green" {
  tab = open_game()
  open_order(tab, "Acrobats' ball")
  expect tab.count(css(".angles li")) == 4
  for bearing in [-156.0, 145.0, -84.0, 8.0, 75.0] {
    rim = toward(bearing) * 165.0
    seen = color(tab, rim.x, rim.y)
    expect is_green(seen) == (bearing == -156.0)
    expect is_unlit(seen) == [145.0, -84.0, 8.0].has(bearing)
  }
}

// The slice turns the bubble about 23° clockwise, to (58, 136), and its arc reaches the top.
test "the ring and the list show what a slice would do, before it's paid for" {
  tab = open_game()
  expect not is_green(color(tab, -74.0, 128.0))
  aim(tab, 17.0, 90.0, 127.0, -50.0)
  expect tab.count(css(".angles .passes")) == 1 and cuts(tab) == "3 cuts left"
  expect is_green(color(tab, 0.0, 148.0)) and is_ice(color(tab, 54.0, 140.0))
  expect advice(tab) == "Stem 2° right, cherry 32 mm clear. Let go to slice."
  tab.pointer_up()
  expect advice(tab) == "That looks promising. Drop it in!"
}

// The stem leans 24° to the right, and the block floats 83 mm deep, which is 13 above its middle.
test "the beam is where the stem points, and the ice is tinted below the waterline" {
  tab = open_game()
  expect color(tab, 66.0, 150.0).r > 100 and color(tab, -66.0, 150.0).r < 60
  expect color(tab, -15.0, 16.0).r - color(tab, -15.0, 10.0).r > 10
}
