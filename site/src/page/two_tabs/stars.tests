// Stars that two tabs earn at once, or that one has yet to save.
import json
import random
import test_tabs { BrowserTab, css }
import ../../entry { Entry, read_entry }
import ../../job { Stars }
import ../../progress { Progress, read_progress }
import ../../samples { finished_plan, served_entry }
import ../../saved_carving { SavedCarving }
import ../../slice { Slice }
import ../steps {
  carve_first_order, carve_first_order_for_two_stars, carve_picnic, drop_at_once, open_game,
  open_order, open_own, own_key, own_orders, score, standing, store_own, swipe, uncut_tea, warns,
}

with test_tabs

// The first two carve the same order, for three stars and for two.
test "tabs whose drops overlap keep each other's best stars" {
  set_time_limit(120s)
  (better, worse, other) = (open_game(), open_game(), open_game())
  carve_first_order(better)
  carve_first_order_for_two_stars(worse)
  open_order(other, "The picnic")
  carve_picnic(other)
  for label in ["Drop it in", "Skip ahead"] {
    for tab in [better, worse, other] { tab.click(label) }
  }

  expect worse.count(css(".served .earned")) == 2
  worse.reload()
  for tab in [better, worse, other] { expect score(tab) == "6 / 30" }
}

test "a tab's stars don't overwrite another's later carving" {
  set_time_limit(120s)
  (first, second) = (open_game(), open_game())
  store_own(first, 1, Entry { ..served_entry("Mine"), stars: 0 })
  for tab in [first, second] { open_own(tab, "Mine") }

  second.click("Undo")
  drop_at_once(first)
  first.reload()
  expect standing(first) == uncut_tea and own_orders(first) == ["Mine: 3"]
}

// Both have the first order's block. The second is the player's own.
const titles = ["Afternoon tea", "Mine"]

fn saved_progress(tab: BrowserTab) -> Progress {
  read_progress(tab.stored(:local, "progress") else "") else Progress {}
}

fn saved_entry(tab: BrowserTab) -> Entry {
  read_entry(tab.stored(:local, own_key(1)) else "") else panic("the order was lost")
}

// The stars that a reload would show for those two orders, and for the picnic.
fn saved_stars(tab: BrowserTab) -> List<Int> {
  progress = saved_progress(tab)
  [progress.stars("tea"), saved_entry(tab).stars, progress.stars("picnic")]
}

// Another tab saves a carving of its own for the player's order, and adds a star to some orders.
fn play_next_door(tab: BrowserTab, edit rng: random.Rng, is_heard: Bool) {
  var progress = saved_progress(tab), entry = saved_entry(tab)
  for id in ["tea", "picnic"] {
    progress.record(id, Stars(min(progress.stars(id) + rng.below(2), 3)))
  }

  entry.record(Stars(min(entry.stars + rng.below(2), 3)))
  entry.carving = SavedCarving { slices: [Slice.at(90, 70 + rng.below(20))] }
  tab.store(:local, "progress", json.encode(progress), is_heard: is_heard)
  tab.store(:local, own_key(1), json.encode(entry), is_heard: is_heard)
}

fn change_carving(tab: BrowserTab) {
  if tab.is_disabled("Fresh block") { carve_first_order(tab) }
  tab.click("Fresh block")
}

// In each round, stars are earned with storage full, and another tab may then save before this
// does.
test "whatever another tab saves meanwhile, the card warns until the best stars are all saved" {
  set_time_limit(5m)
  var rng = random.new(each(1..=6)), best: List<Int> = [0, 0, 0]
  tab = open_game()
  tab.set_frame_rate(1)
  store_own(tab, 1, Entry { plan: finished_plan("Mine") })
  for _ in 0..3 {
    (served, (x, stars)) = (rng.below(2), [(33.0, 2), (17.0, 3)][rng.below(3) / 2])
    tab.set_storage_full(true)
    open_order(tab, titles[served])
    if tab.is_enabled("Fresh block") { tab.click("Fresh block") }
    swipe(tab, x, 90.0, x + 110.0, -50.0)
    drop_at_once(tab)
    best[served] = max(best[served], stars)
    is_heard = rng.below(3) > 0
    for _ in 0..rng.below(3) { play_next_door(tab, edit rng, is_heard) }

    for at, saved in saved_stars(tab) { best[at] = max(best[at], saved) }

    if is_heard { expect score(tab) == "{best[0] + best[2]} / 30" }
    expect warns(tab) or saved_stars(tab) == best
    open_order(tab, titles[rng.below(2)])
    has_room = rng.below(3) > 0
    tab.set_storage_full(not has_room)
    change_carving(tab)
    expect warns(tab) or saved_stars(tab) == best
    if has_room { expect not warns(tab) }
    expect score(tab) == "{best[0] + best[2]} / 30" or not is_heard
    expect own_orders(tab) == ["Mine: {best[1]}"]
  }
}
