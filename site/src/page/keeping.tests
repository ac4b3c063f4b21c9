// What's kept across a change of order and a reload, in one tab.
import test_tabs { wait }
import ../orders { orders }
import ./steps {
  advice, aim, carve_first_order, carved_tea, chosen_tub, drop_at_once, half_done_twins, open_game,
  open_order, open_twins_and_pass_salty, order_title, own_orders, passed_tea, score, served_twins,
  standing, swipe, uncut_tea, uncut_twins,
}

with test_tabs

test "a reload brings back the open order, over the tub that it has yet to pass" {
  set_time_limit(120s)
  tab = open_game()
  open_twins_and_pass_salty(tab)
  tab.reload()
  expect order_title(tab) == "The twins' party" and chosen_tub(tab) == "Fierce"
  expect standing(tab) == half_done_twins
  drop_at_once(tab)
  expect advice(tab).starts_with("Lovely! The stem points 4° right")
  expect tab.is_visible("Served!") and score(tab) == "2 / 30"
  tab.reload()
  expect standing(tab) == served_twins and chosen_tub(tab) == "Salty"
}

test "the last open order is kept whether it was served unchosen, or only looked at" {
  set_time_limit(120s)
  tab = open_game()
  carve_first_order(tab)
  drop_at_once(tab)
  tab.reload()
  expect order_title(tab) == "Afternoon tea" and standing(tab) == passed_tea
  open_order(tab, "The wedding")
  tab.reload()
  expect order_title(tab) == "The wedding"
}

test "each order keeps its own carving, whose slices Undo takes back one at a time" {
  set_time_limit(120s)
  tab = open_game()
  open_twins_and_pass_salty(tab)
  open_order(tab, "Afternoon tea")
  carve_first_order(tab)
  open_order(tab, "The twins' party")
  expect standing(tab) == half_done_twins and chosen_tub(tab) == "Fierce"
  tab.click("Undo")
  expect standing(tab) == "2 cuts left, 96% left, ordered, ordered"
  tab.reload()
  expect standing(tab) == "2 cuts left, 96% left, ordered, ordered"
  open_order(tab, "Afternoon tea")
  expect standing(tab) == carved_tea
}

test "Undo brings back all that Fresh block threw away, until a reload" {
  set_time_limit(120s)
  tab = open_game()
  open_twins_and_pass_salty(tab)
  tab.click("Fresh block")
  expect standing(tab) == uncut_twins and tab.is_enabled("Undo")
  tab.click("Undo")
  expect standing(tab) == half_done_twins
  tab.click("Fresh block")
  tab.reload()
  expect standing(tab) == uncut_twins and tab.is_disabled("Undo")
}

test "that offer outlasts a refused slice and a drop, but not a slice taken or another order" {
  set_time_limit(120s)
  tab = open_game()
  carve_first_order(tab)
  tab.click("Fresh block")
  swipe(tab, 28.0, 90.0, 28.0, -90.0)
  drop_at_once(tab)
  open_order(tab, "Afternoon tea")
  tab.press("ctrl+z")
  expect standing(tab) == carved_tea and tab.is_visible("Drop it in")
  tab.click("Fresh block")
  swipe(tab, -60.0, 90.0, -60.0, -90.0)
  tab.click("Undo")
  expect standing(tab) == uncut_tea and tab.is_disabled("Undo")
  carve_first_order(tab)
  tab.click("Fresh block")
  for title in ["The picnic", "Afternoon tea"] {
    open_order(tab, title)
    expect tab.is_disabled("Undo")
  }
}

test "a reload keeps the slices, but no hint, unfinished drop or slice that's only aimed" {
  set_time_limit(120s)
  tab = open_game()
  carve_first_order(tab)
  before = tab.screen()
  tab.click("Hint")
  tab.click("Drop it in")
  wait(1s)
  tab.reload()
  expect standing(tab) == carved_tea and score(tab) == "0 / 30" and tab.screen() == before
  aim(tab, -60.0, 90.0, -60.0, -90.0)
  tab.reload()
  expect tab.screen() == before
}

test "once every order is served, the page opens at the first" {
  tab = open_game()
  entries = orders.map(order => `"` + order.id + `":2`).join(",")
  tab.store(:local, "progress", `{"best":{` + entries + "}}")
  tab.reload()
  expect order_title(tab) == "Afternoon tea" and score(tab) == "20 / 30"
  tab.click("Orders")
  expect tab.screen().contains("You've earned 20 of 30 stars.")
}

test "the sound stays off after a reload" {
  tab = open_game()
  tab.click("Mute")
  tab.reload()
  expect tab.is_visible("Unmute")
}

// These are written out, so that they stay as an earlier version saved them.
const old_slices = `[{"from":{"x":127,"y":-50},"to":{"x":17,"y":90}}]`

fn old_entry(carving: Str) -> Text {
  `{"plan":{"title":"Old","design":{"outline":"tea","cherry":{"x":28,"y":38},"stem":24,`
    + `"insets":[],"tubs":["fierce"],"cuts":3,"percent_to_keep":85},"hints":`
    + old_slices
    + `},"carving":`
    + carving
    + `,"stars":3}`
}

test "each kind of save from an earlier version opens, and is written in the same form" {
  set_time_limit(120s)
  key = "own/00000000-0000-7000-8000-000000000001"
  ski = `{"slices":[{"from":{"x":-90,"y":90},"to":{"x":-90,"y":-90}}],"passes":[]}`
  tab = open_game()
  tab.store(:local, "progress", `{"best":{"tea":3,"twins":2}}`)
  tab.store(:local, "muted", "true")
  tab.store(:local, "carving/ski", ski)
  tab.store(:local, "order", `"` + key + `"`)
  tab.store(:local, key, old_entry(`{"slices":` + old_slices + `,"passes":["fierce"]}`))
  tab.reload()
  expect order_title(tab) == "Old" and tab.is_visible("Unmute") and standing(tab) == passed_tea
  expect score(tab) == "5 / 30" and own_orders(tab) == ["Old: 3"]
  tab.click("Undo")
  expect tab.stored(:local, key) == old_entry(`{"slices":[],"passes":[]}`)
  open_order(tab, "Ski club supper")
  expect standing(tab) == "2 cuts left, 93% left, ordered"
}
