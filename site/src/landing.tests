// What the page says and shows of a drop before it's made.
import test_tabs
import ./playing { advice, aim, color, drop_at_once, is_unlit, open_game, open_order, score, swipe }

with test_tabs

const promise = "That looks promising. Drop it in!"

test "a block that would roll past its upright angle isn't called promising" {
  (title, (x1, y1, x2, y2), stem, depth) = each(
    ("Whisky tasting", (-105.0, -27.0, -32.0, 104.0), "176° left", 100),
    ("Champagne toast", (85.0, -90.0, 84.0, 91.0), "146° left", 91),
  )
  tab = open_game()
  open_order(tab, title)
  aim(tab, x1, y1, x2, y2)
  expect advice(tab) == "It could float upright, but would end at {stem}. Let go to slice."
  tab.pointer_up()
  expect advice(tab) == "It could float upright, but would end at {stem}."
  drop_at_once(tab)
  expect advice(tab) == "Not yet. The stem points {stem}, and the cherry is {depth} mm too low."
}

test "a block that would roll on to its upright angle is called promising" {
  tab = open_game()
  open_order(tab, "The picnic")
  swipe(tab, -33.0, 128.0, -121.0, -52.0)
  expect advice(tab) == promise
  drop_at_once(tab)
  expect advice(tab) == "Lovely! The stem points 2° right, and the cherry is 24 mm clear."
  expect score(tab) == "3 / 30"
}

// The arc at the top of the ring belongs to the angle that has the stem 62° left.
test "the ring doesn't light an angle that the block would roll past" {
  tab = open_game()
  open_order(tab, "The picnic")
  swipe(tab, -33.0, 128.0, -121.0, -52.0)
  expect is_unlit(color(tab, 0.0, 148.0))
}

// In the fierce tub, the block would roll past the bead at (171, 60).
test "nor does it light such an angle in another of the order's tubs" {
  tab = open_game()
  open_order(tab, "The wedding")
  swipe(tab, 65.0, -100.0, 65.0, 100.0)
  expect is_unlit(color(tab, 167.3, 59.8))
}
