// The order book, and making and deleting the player's own orders in it.
import json
import test_tabs { BrowserTab, becomes_true, css }
import ../entry { Entry }
import ../samples { draft_plan, finished_plan, served_entry, zoe_plan }
import ./steps {
  carve_first_order, carve_first_order_for_two_stars, cuts, delete_own, drop_at_once, link_to,
  new_order, new_order_to_carve, open_game, open_order, open_own, order_title, own_key, own_orders,
  passed_tea, score, standing, store_own, swipe, uncut_tea,
}

with test_tabs

test "a new order is an uncut copy, which has no hints, keeps no stars and leaves its source alone" {
  set_time_limit(120s)
  tab = open_game()
  swipe(tab, -60.0, 90.0, -60.0, -90.0)
  expect tab.is_visible("Hint") and own_orders(tab).is_empty()
  new_order_to_carve(tab)
  expect standing(tab) == uncut_tea and not tab.is_visible("Hint")
  carve_first_order(tab)
  drop_at_once(tab)
  tab.reload()
  expect standing(tab) == passed_tea and tab.is_visible("Draft") and score(tab) == "0 / 30"
  expect own_orders(tab) == ["Afternoon tea: Draft"]
  tab.click("Orders")
  tab.click(css(".orders:not(.own) b", text: "Afternoon tea"))
  expect standing(tab) == "2 cuts left, 79% left, ordered"
}

test "a full book refuses another order, and a damaged one costs only itself" {
  set_time_limit(3m)
  tab = open_game()
  for number in 1..=30 { store_own(tab, number, served_entry("No. {number}")) }

  new_order(tab)
  expect tab.is_visible("The book has room for only 30 of your orders. Delete one first.")
  expect tab.count(css(".own b")) == 30
  tab.store(:local, own_key(7), `{"plan":`)
  tab.reload()
  expect own_orders(tab) == List.filled_by(29, i => "No. {if i < 6 { i + 1 } else { i + 2 }}: 3")
  open_own(tab, "No. 8")
  expect standing(tab) == passed_tea
  new_order(tab)
  expect own_orders(tab).last() == "No. 8: Draft"
}

test "an order is deleted only after a yes, and takes nothing else with it" {
  set_time_limit(120s)
  tab = open_game()
  tab.store(:local, "progress", `{"best":{"tea":3}}`)
  for number, title in ["One", "Two", "Three"] { store_own(tab, number, served_entry(title)) }

  open_own(tab, "Two")
  tab.click("Orders")
  tab.click("Delete One")
  tab.click("Cancel")
  tab.click("Close")
  expect own_orders(tab).size == 3
  delete_own(tab, "One")
  expect order_title(tab) == "Two" and standing(tab) == passed_tea
  delete_own(tab, "Two")
  expect order_title(tab) == "Afternoon tea"
  tab.reload()
  expect order_title(tab) == "Afternoon tea" and score(tab) == "3 / 30"
  expect tab.stored_keys(:local) == ["order", own_key(2), "progress"]
  expect tab.stored(:local, own_key(2)) == json.encode(served_entry("Three"))
}

test "the order book shows saved stars, and choosing the open order keeps its carving" {
  tab = open_game()
  tab.store(:local, "progress", `{"best":{"picnic":2,"wedding":1,"retired":3}}`)
  carve_first_order(tab)
  open_order(tab, "Afternoon tea")
  expect cuts(tab) == "2 cuts left" and score(tab) == "3 / 30"
  tab.click("Orders")
  expect tab.texts(css(".orders button:has(.earned) b")) == ["The picnic", "The wedding"]
}

fn drop_behind_the_book(tab: BrowserTab) {
  for button in ["Drop it in", "Orders"] { tab.click(button) }

  expect tab.count(css(".served")) == 0
  expect becomes_true(20s, () => tab.count(css(".served")) == 1)
}

test "the open book shows the stars of a friend's order as soon as its drop ends" {
  set_time_limit(120s)
  tab = open_game()
  tab.visit(link_to(zoe_plan))
  carve_first_order(tab)
  drop_behind_the_book(tab)
  expect tab.count(css(".own .earned")) == 3 and score(tab) == "0 / 30"
}

// Each order that has stars or is a draft, as in "Mine: 2".
fn tiles(tab: BrowserTab) -> Text {
  starred = [1, 2, 3].flat_map(stars => {
    tile =
      ".orders button:has(.earned:nth-child({stars})):not(:has(.earned:nth-child({stars + 1})))"
    tab.texts(css("{tile} b")).map(title => "{title}: {stars}")
  })

  (starred + tab.texts(css(".orders button:has(.badge) b"))).join(", ")
}

type Trouble = no_trouble | full_storage | newer_tab

test "after any drop, the open book shows just what it would if it were opened again" {
  set_time_limit(5m)
  (title, expected) = each(
    ("Afternoon tea", "Mine: 1, Afternoon tea: 2, Sketch"),
    ("Mine", "Mine: 2, Sketch"),
    ("Sketch", "Mine: 1, Sketch"),
  )
  trouble = each(Trouble.all)
  tab = open_game()
  store_own(tab, 1, Entry { plan: finished_plan("Mine"), stars: 1 })
  store_own(tab, 2, Entry { plan: draft_plan("Sketch") })
  open_order(tab, title)
  if title == "Sketch" { tab.click("Carve") }
  carve_first_order_for_two_stars(tab)
  tab.set_storage_full(trouble == :full_storage)
  if trouble == :newer_tab {
    other = open_game()
    other.click("Undo")
    other.close()
  }

  drop_behind_the_book(tab)
  expect tiles(tab) == expected
  for button in ["Close", "Orders"] { tab.click(button) }

  expect tiles(tab) == expected
}
