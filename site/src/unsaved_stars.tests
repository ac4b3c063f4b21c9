// Stars that are earned while the browser can't save them.
import test_tabs { BrowserTab, css }
import ./playing { carve_first_order, drop_at_once, open_game, open_order, score, swipe }

with test_tabs

fn warns(tab: BrowserTab) -> Bool { tab.count(css(".brief .unsaved")) > 0 }

test "the next change to a carving saves the stars that couldn't be, and the warning goes" {
  set_time_limit(120s)
  tab = open_game()
  tab.set_storage_full(true)
  carve_first_order(tab)
  drop_at_once(tab)
  open_order(tab, "Fencers' dinner")
  swipe(tab, -46.0, 90.0, -40.0, -90.0)
  drop_at_once(tab)
  expect score(tab) == "6 / 30" and warns(tab)
  tab.set_storage_full(false)
  tab.click(each("Shallower", "Fresh block"))
  expect not warns(tab)
  tab.reload()
  expect score(tab) == "6 / 30"
}
