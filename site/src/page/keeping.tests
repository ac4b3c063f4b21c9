// What's kept across a change of order and a reload, in one tab.
import json
import test_tabs { wait }
import ../draft { Draft }
import ../samples { twins_slices }
import ../slice { Slice }
import ./steps {
  advice, aim, carve_first_order, carved_tea, carved_twins, chosen_tub, drop_at_once,
  half_done_twins, open_game, open_order, open_twins_and_pass_salty, order_title, passed_tea, score,
  served_twins, standing, swipe, uncut_tea, uncut_twins, warns,
}

with test_tabs

test "a reload brings back the open order, over the tub that it has yet to pass" {
  set_time_limit(120s)
  tab = open_game()
  open_twins_and_pass_salty(tab)
  tab.reload()
  expect order_title(tab) == "The twins' party" and chosen_tub(tab) == "Fierce"
  expect standing(tab) == half_done_twins
  drop_at_once(tab)
  expect advice(tab).starts_with("Lovely! The stem points 4° right")
  expect tab.is_visible("Served!") and score(tab) == "2 / 30"
  tab.reload()
  expect standing(tab) == served_twins and chosen_tub(tab) == "Salty"
}

test "the last open order is kept whether it was served unchosen, or only looked at" {
  set_time_limit(120s)
  tab = open_game()
  carve_first_order(tab)
  drop_at_once(tab)
  tab.reload()
  expect order_title(tab) == "Afternoon tea" and standing(tab) == passed_tea
  open_order(tab, "The wedding")
  tab.reload()
  expect order_title(tab) == "The wedding"
}

test "each order keeps its own carving, whose slices Undo takes back one at a time" {
  set_time_limit(120s)
  tab = open_game()
  open_twins_and_pass_salty(tab)
  open_order(tab, "Afternoon tea")
  carve_first_order(tab)
  open_order(tab, "The twins' party")
  expect standing(tab) == half_done_twins and chosen_tub(tab) == "Fierce"
  tab.click("Undo")
  expect standing(tab) == "2 cuts left, 96% left, ordered, ordered"
  tab.reload()
  expect standing(tab) == "2 cuts left, 96% left, ordered, ordered"
  open_order(tab, "Afternoon tea")
  expect standing(tab) == carved_tea
}

test "Undo brings back all that Fresh block threw away, until a reload" {
  set_time_limit(120s)
  tab = open_game()
  open_twins_and_pass_salty(tab)
  tab.click("Fresh block")
  expect standing(tab) == uncut_twins and tab.is_enabled("Undo")
  tab.click("Undo")
  expect standing(tab) == half_done_twins
  tab.click("Fresh block")
  tab.reload()
  expect standing(tab) == uncut_twins and tab.is_disabled("Undo")
}

test "that offer outlasts a refused slice and a drop, but not a slice taken or another order" {
  set_time_limit(120s)
  tab = open_game()
  carve_first_order(tab)
  tab.click("Fresh block")
  swipe(tab, 28.0, 90.0, 28.0, -90.0)
  drop_at_once(tab)
  open_order(tab, "Afternoon tea")
  tab.press("ctrl+z")
  expect standing(tab) == carved_tea and tab.is_visible("Drop it in")
  tab.click("Fresh block")
  swipe(tab, -60.0, 90.0, -60.0, -90.0)
  tab.click("Undo")
  expect standing(tab) == uncut_tea and tab.is_disabled("Undo")
  carve_first_order(tab)
  tab.click("Fresh block")
  for title in ["The picnic", "Afternoon tea"] {
    open_order(tab, title)
    expect tab.is_disabled("Undo")
  }
}

test "a reload keeps the slices, but no hint, unfinished drop or slice that's only aimed" {
  set_time_limit(120s)
  tab = open_game()
  carve_first_order(tab)
  before = tab.screen()
  tab.click("Hint")
  tab.click("Drop it in")
  wait(1s)
  tab.reload()
  expect standing(tab) == carved_tea and score(tab) == "0 / 30" and tab.screen() == before
  aim(tab, -60.0, 90.0, -60.0, -90.0)
  tab.reload()
  expect tab.screen() == before
}

test "a saved slice through the cherry and an unearned pass cost only themselves" {
  set_time_limit(120s)
  tab = open_game()
  tab.store(:local, "progress", `{"best":{"tea":3}}`)
  for (id, draft) in [
    ("tea", Draft { slices: [Slice(28, 90, 28, -90)] }),
    ("twins", Draft { slices: twins_slices }),
    ("picnic", Draft { passes: [:fierce] }),
  ] {
    tab.store(:local, "carving/{id}", json.encode(draft))
  }

  tab.store(:local, "carving/ski", `{"slices":[`)
  tab.store(:local, "order", `"retired"`)
  tab.reload()
  expect order_title(tab) == "The picnic" and standing(tab) == "2 cuts left, 100% left, ordered"
  for title in ["Afternoon tea", "Ski club supper"] {
    open_order(tab, title)
    expect standing(tab) == "3 cuts left, 100% left, ordered"
  }

  open_order(tab, "The twins' party")
  expect standing(tab) == carved_twins and score(tab) == "3 / 30"
}

test "of two tabs on one order, the one that changed its carving last is kept, whole" {
  set_time_limit(120s)
  (first, second) = (open_game(), open_game())
  carve_first_order(first)
  drop_at_once(first)
  swipe(second, -60.0, 90.0, -60.0, -90.0)

  // None of these is a change: a refused slice, a pass that it has already, and leaving the order.
  first.click("Keep carving")
  swipe(first, 28.0, 90.0, 28.0, -90.0)
  drop_at_once(first)
  first.click("Next order")
  open_order(first, "Afternoon tea")
  expect standing(first) == "2 cuts left, 79% left, ordered" and score(first) == "3 / 30"
}

test "a tab doesn't lose another's carving, even one that it hasn't heard of" {
  set_time_limit(120s)
  tab = open_game()
  draft = Draft { slices: twins_slices[..1] }
  tab.store(:local, "carving/twins", json.encode(draft), is_heard: false)
  carve_first_order(tab)
  open_order(tab, "The twins' party")
  expect standing(tab) == "2 cuts left, 96% left, ordered, ordered"
}

test "carvings that can't be saved outlast a change of order, and are saved once there's room" {
  set_time_limit(120s)
  tab = open_game()
  tab.set_storage_full(true)
  open_twins_and_pass_salty(tab)
  open_order(tab, "Afternoon tea")
  carve_first_order(tab)
  open_order(tab, "The twins' party")
  expect standing(tab) == half_done_twins and warns(tab)
  tab.set_storage_full(false)
  drop_at_once(tab)
  expect score(tab) == "2 / 30" and not warns(tab)
  tab.reload()
  open_order(tab, "Afternoon tea")
  expect standing(tab) == carved_tea
}

test "a change that couldn't be saved outranks an earlier save, but not another tab's later one" {
  set_time_limit(120s)
  tab = open_game()
  carve_first_order(tab)
  tab.set_storage_full(true)
  swipe(tab, -90.0, 90.0, -90.0, -90.0)
  for title in ["The picnic", "Afternoon tea"] { open_order(tab, title) }

  expect standing(tab) == "1 cut left, 82% left, ordered"
  tab.set_storage_full(false)
  tab.store(:local, "carving/tea", json.encode(Draft {}))
  for title in ["The picnic", "Afternoon tea"] { open_order(tab, title) }

  expect standing(tab) == uncut_tea
  open_twins_and_pass_salty(tab)
  expect tab.stored(:local, "carving/tea") == json.encode(Draft {}) and not warns(tab)
}
