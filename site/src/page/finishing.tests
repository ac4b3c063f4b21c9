// Turning a draft into a finished order.
import test_tabs { BrowserTab, css }
import ../entry { read_entry }
import ../samples { heavy_plan }
import ./steps {
  advice, carve_first_order, carve_new_order, drop_at_once, enter, fill_in, new_order,
  new_order_called, open_game, open_order, open_own, order_title, own_orders, passed_tea, score,
  standing, swipe, uncut_tea,
}

with test_tabs

fn lacks(tab: BrowserTab) -> List<Text> { tab.texts(css(".lacks li:not(.ready)")) }

fn ready_draft() -> BrowserTab {
  tab = open_game()
  carve_new_order(tab)
  drop_at_once(tab)
  tab
}

test "a finished order keeps its very title, its carving and three stars, and can't be changed" {
  set_time_limit(120s)
  tab = open_game()
  new_order_called(tab, "Zoë's <b> & 50% #1")
  tab.click("Carve it")
  carve_first_order(tab)
  expect tab.is_disabled("Finish")
  expect lacks(tab) == ["It needs a drop that passes in the fierce tub."]
  drop_at_once(tab)
  expect advice(tab).starts_with("Lovely! The stem points 2° right") and tab.is_visible("Design")
  tab.click("Finish")
  expect standing(tab) == passed_tea and not tab.is_visible("Design") and tab.is_visible("Hint")
  tab.reload()
  expect standing(tab) == passed_tea and own_orders(tab) == ["Zoë's <b> & 50% #1: 3"]
  open_order(tab, "Afternoon tea")
  expect score(tab) == "0 / 30" and standing(tab) == uncut_tea
}

test "a block that passes uncut can't be finished, and the page says so until it doesn't" {
  set_time_limit(120s)
  reason = "Uncut, it would pass in every ordered tub. Change the design so that it needs carving."
  tab = open_game()
  new_order(tab)
  fill_in(tab, [("Stem, ° right", 0), ("Cherry x", 0), ("Cherry y", 45)])
  tab.click("Carve")
  swipe(tab, -90.0, -68.0, 90.0, -68.0)
  drop_at_once(tab)
  expect tab.count(css(".goals .earned")) == 3 and tab.is_disabled("Finish")
  expect lacks(tab) == [reason]
  for target in ["Design", "Salty"] { tab.click(target) }

  expect lacks(tab).size == 2 and not lacks(tab).has(reason)
}

test "a block that sinks uncut is finished only after a drop in both of its tubs" {
  set_time_limit(3m)
  tab = open_game()
  new_order_called(tab, "Heavy going")
  fill_in(tab, [("Stem, ° right", 0), ("Cherry x", -30), ("Cherry y", 45), ("Ice to keep, %", 60)])
  tab.click("Add a stone")
  fill_in(tab, [("Stone 1 x", 75), ("Stone 1 y", 40), ("Radius 1", 25)])
  tab.click("Add a stone")
  fill_in(tab, [("Stone 2 x", 75), ("Stone 2 y", -40), ("Radius 2", 25)])
  tab.click("Add a cork")
  fill_in(tab, [("Cork 3 x", -30), ("Cork 3 y", 10)])
  for target in ["Mild", "Salty", "Fierce", "Carve"] { tab.click(target) }

  drop_at_once(tab)
  expect advice(tab).starts_with("It sank!")
  tab.click("Lift it out")
  swipe(tab, 45.0, 90.0, 45.0, -90.0)
  swipe(tab, -40.0, 80.0, 60.0, 20.0)
  swipe(tab, -20.0, 80.0, -120.0, 20.0)
  drop_at_once(tab)
  expect advice(tab) == "Lovely! The stem points straight up, and the cherry is 5 mm clear."
  expect lacks(tab) == ["It needs a drop that passes in the salty tub."]
    and tab.is_disabled("Finish")
  tab.click("To the salty tub")
  drop_at_once(tab)
  expect advice(tab) == "Lovely! The stem points straight up, and the cherry is 13 mm clear."
  tab.click("Finish")
  expect standing(tab) == "0 cuts left, 62% left, passed, passed"
  key = tab.stored_keys(:local).last() else panic("nothing is saved")
  expect read_entry(tab.stored(:local, key) else "")?.plan == heavy_plan
}

test "a new title keeps a draft ready to finish, and a new percent doesn't" {
  set_time_limit(120s)
  tab = ready_draft()
  tab.click("Design")
  enter(tab, "Title", "Mine")
  tab.reload()
  expect order_title(tab) == "Mine" and standing(tab) == passed_tea and tab.is_enabled("Finish")
  tab.click("Design")
  fill_in(tab, [("Ice to keep, %", 90)])
  tab.click("Carve")
  expect standing(tab) == uncut_tea and tab.is_disabled("Undo")
  carve_first_order(tab)
  drop_at_once(tab)
  expect tab.count(css(".served .earned")) == 2 and tab.is_disabled("Finish")
  expect lacks(tab) == ["It has to keep 90% of the ice, and keeps 89%."]
}

test "a drop plays on through Finish, and a copy of the finished order leaves it alone" {
  set_time_limit(120s)
  tab = ready_draft()
  for target in ["Keep carving", "Drop it in", "Finish", "Skip ahead"] { tab.click(target) }

  new_order_called(tab, "Copy")
  fill_in(tab, [("Cuts", 1)])
  expect own_orders(tab) == ["Afternoon tea: 3", "Copy: Draft"]
  open_own(tab, "Afternoon tea")
  expect standing(tab) == passed_tea
}
