// What the book shows while it's open.
import test_tabs { BrowserTab, becomes_true, css }
import ./link { write_link }
import ./playing { carve_first_order, open_game, score }
import ./samples { zoe_plan }

with test_tabs

fn drop_behind_the_book(tab: BrowserTab) {
  for button in ["Drop it in", "Orders"] { tab.click(button) }

  expect tab.count(css(".served")) == 0
  expect becomes_true(20s, () => tab.count(css(".served")) == 1)
}

test "the open book shows the stars of a friend's order as soon as its drop ends" {
  set_time_limit(120s)
  tab = open_game()
  tab.visit("/#{write_link(zoe_plan)}")
  carve_first_order(tab)
  drop_behind_the_book(tab)
  expect tab.count(css(".own .earned")) == 3 and score(tab) == "0 / 30"
}
