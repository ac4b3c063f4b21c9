// A drop in a tab that has fallen behind another on the same order.
import json
import test_tabs { BrowserTab, css }
import ../../entry { Entry }
import ../../samples { draft_plan, finished_plan, winning }
import ../../saved_carving { SavedCarving }
import ../steps {
  angles, carve_new_order, drop_at_once, enter, half_done_twins, open_game, open_order,
  open_twins_and_pass_salty, order_title, own_key, own_orders, passed_tea, score, served_twins,
  standing, store_own, swipe, warns,
}

with test_tabs

test "a practice drop leaves another tab's slices alone, but a slice replaces them" {
  set_time_limit(120s)
  (newer, older) = (open_game(), open_game())
  for tab in [newer, older] { open_order(tab, "Ski club supper") }

  swipe(newer, -100.0, 42.0, 60.0, 100.0)
  swipe(newer, 0.0, 113.0, 120.0, 16.0)
  older.click(css(".tub-fierce"))
  drop_at_once(older)
  expect older.is_visible("To the salty tub")
  newer.reload()
  expect standing(newer) == "1 cut left, 90% left, ordered"
  older.click(css(".tub-salty"))
  swipe(older, -90.0, 90.0, -90.0, -90.0)
  newer.reload()
  expect standing(newer) == "2 cuts left, 93% left, ordered"
}

test "a drop in the older tab earns its stars, but its pass isn't saved" {
  set_time_limit(120s)
  newer = open_game()
  open_twins_and_pass_salty(newer)
  older = open_game()
  expect standing(older) == half_done_twins
  for button in ["Slice 1", "Shallower", "Shallower"] { newer.click(button) }

  drop_at_once(older)
  expect standing(older) == served_twins
  expect older.count(css(".served .earned")) == 2 and not warns(older)
  newer.reload()
  expect standing(newer) == "1 cut left, 92% left, ordered, ordered" and score(newer) == "2 / 30"
}

test "a drop in the older tab doesn't put back a draft's title and design" {
  set_time_limit(120s)
  newer = open_game()
  carve_new_order(newer)
  older = open_game()
  newer.click("Design")
  enter(newer, "Title", "Newer")
  enter(newer, "Cuts", "2")
  drop_at_once(older)
  expect standing(older) == passed_tea
  newer.reload()
  newer.click("Carve")
  expect order_title(newer) == "Newer" and standing(newer) == "2 cuts left, 100% left, ordered"
}

type Kind = caterers | draft | finished
type Work = slice | shift | undo | fresh_block | title | design | finish

// How long the browser's storage stays full, from just before the newer tab's work.
type Fullness = not_at_all | until_the_drop | past_the_drop

// Both tabs get the first order's block, with the slice that serves it and no pass.
fn open_twice(kind: Kind) -> (BrowserTab, BrowserTab) {
  first = open_game()
  carving = SavedCarving { slices: winning.slices }
  if kind == :caterers {
    first.store(:local, "carving/tea", json.encode(carving))
  } else {
    plan = if kind == :draft { draft_plan("Mine") } else { finished_plan("Mine") }
    store_own(first, 1, Entry { plan, carving })
    first.store(:local, "order", json.encode(own_key(1)))
  }

  first.reload()
  second = open_game()
  for tab in [first, second] { tab.set_frame_rate(1) }

  (first, second)
}

fn do_work(tab: BrowserTab, work: Work) {
  match work {
    :slice => swipe(tab, -90.0, 90.0, -90.0, -90.0)
    :shift => tab.click("Shallower")
    :undo => tab.click("Undo")
    :fresh_block => tab.click("Fresh block")
    :title | :design => {
      tab.click("Design")
      enter(tab, if work == :title { "Title" } else { "Cuts" }, "2")
    }
    :finish => {
      drop_at_once(tab)
      tab.click("Finish")
    }
  }
}

fn work_in(tab: BrowserTab) -> List<Text> {
  if tab.is_visible("Design") { tab.click("Carve") }
  tab.texts(css(".eyebrow, h2, .cuts, .goals small")) + angles(tab)
}

// A change to any carving tries again whatever couldn't be saved.
fn work_elsewhere(tab: BrowserTab) {
  open_order(tab, "The wedding")
  swipe(tab, 80.0, 100.0, 80.0, -100.0)
  tab.click("Undo")
}

fn expect_work_to_outlast_a_drop(kind: Kind, work: Work, fullness: Fullness) {
  (newer, older) = open_twice(kind)
  for tab in [newer, older] { tab.set_storage_full(fullness != :not_at_all) }

  do_work(newer, work)
  (title, made) = (order_title(newer), work_in(newer))
  expect made != work_in(older)
  for tab in [newer, older] { tab.set_storage_full(fullness == :past_the_drop) }

  drop_at_once(older)
  expect older.count(css(".served .earned")) == 3
  if fullness != :not_at_all {
    for tab in [older, newer] {
      tab.set_storage_full(false)
      work_elsewhere(tab)
      expect not warns(tab)
    }
  }

  newer.reload()
  open_order(newer, title)
  expect work_in(newer) == made
  expect score(newer) == if kind == :caterers { "3 / 30" } else { "0 / 30" }
  if kind == :finished or work == :finish { expect own_orders(newer) == ["Mine: 3"] }
}

test "a drop costs another tab no change to a carving, whether that's saved or waiting to be" {
  set_time_limit(5m)
  (kind, work) = each(
    (Kind.caterers, Work.slice),
    (Kind.caterers, Work.undo),
    (Kind.finished, Work.shift),
    (Kind.finished, Work.fresh_block),
  )
  expect_work_to_outlast_a_drop(kind, work, each(Fullness.all))
}

test "nor does it cost a draft its slices, its title or its design" {
  set_time_limit(5m)
  work = each(Work.slice, Work.title, Work.design)
  expect_work_to_outlast_a_drop(:draft, work, each(Fullness.all))
}

test "nor does it undo a Finish that's waiting to be saved" {
  set_time_limit(120s)
  expect_work_to_outlast_a_drop(:draft, :finish, :until_the_drop)
}

test "a pass is saved if the other tab has come back to the same slices" {
  set_time_limit(120s)
  (other, tab) = open_twice(each(Kind.all))
  for button in ["Shallower", "Deeper"] { other.click(button) }

  drop_at_once(tab)
  other.reload()
  expect standing(other) == passed_tea
}
