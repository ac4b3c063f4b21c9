// A drop in a tab that has fallen behind another on the same order.
import test_tabs { css }
import ./playing {
  carve_first_order, carve_twins_and_pass_salty, drop_at_once, enter, new_order, open_game,
  open_order, order_title, score, standing, swipe,
}

with test_tabs

test "a practice drop leaves another tab's slices alone, but a slice replaces them" {
  set_time_limit(120s)
  (newer, older) = (open_game(), open_game())
  for tab in [newer, older] { open_order(tab, "Ski club supper") }

  swipe(newer, -100.0, 42.0, 60.0, 100.0)
  swipe(newer, 0.0, 113.0, 120.0, 16.0)
  older.click(css(".tub-fierce"))
  drop_at_once(older)
  expect older.is_visible("To the salty tub")
  newer.reload()
  expect standing(newer) == "1 cut left, 90% left, ordered"
  older.click(css(".tub-salty"))
  swipe(older, -90.0, 90.0, -90.0, -90.0)
  newer.reload()
  expect standing(newer) == "2 cuts left, 93% left, ordered"
}

test "a drop in the older tab earns its stars, but its pass isn't saved" {
  set_time_limit(120s)
  newer = open_game()
  carve_twins_and_pass_salty(newer)
  older = open_game()
  expect standing(older) == "1 cut left, 91% left, passed, ordered"
  for button in ["Slice 1", "Shallower", "Shallower"] { newer.click(button) }

  drop_at_once(older)
  expect standing(older) == "1 cut left, 91% left, passed, passed"
  expect older.count(css(".served .earned")) == 2 and older.count(css(".unsaved")) == 0
  newer.reload()
  expect standing(newer) == "1 cut left, 92% left, ordered, ordered" and score(newer) == "2 / 30"
}

test "a drop in the older tab doesn't put back a draft's title and design" {
  set_time_limit(120s)
  newer = open_game()
  new_order(newer)
  newer.click("Carve")
  carve_first_order(newer)
  older = open_game()
  newer.click("Design")
  enter(newer, "Title", "Newer")
  enter(newer, "Cuts", "2")
  drop_at_once(older)
  expect standing(older) == "2 cuts left, 89% left, passed"
  newer.reload()
  newer.click("Carve")
  expect order_title(newer) == "Newer" and standing(newer) == "2 cuts left, 100% left, ordered"
}
