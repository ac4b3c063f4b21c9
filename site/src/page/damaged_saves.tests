// Saves that can't be read, or that the rules wouldn't have allowed.
import json
import test_tabs
import ../creation { Plan }
import ../design { Design }
import ../entry { Entry }
import ../samples { heavy_plan, served_entry, tea_design, twins_slices, winning, zoe_plan }
import ../saved_carving { SavedCarving }
import ../slice { Slice }
import ./steps {
  carve_first_order, carve_picnic, carved_twins, drop_at_once, open_game, open_order, open_own,
  order_title, own_key, own_orders, passed_tea, score, standing, store_own, uncut_tea,
}

with test_tabs

test "a damaged save counts for nothing, and new stars are still kept" {
  set_time_limit(120s)
  tab = open_game()
  tab.store(:local, "progress", each(`{"best":{"tea":4}}`, `{"best":`))
  tab.reload()
  expect score(tab) == "0 / 30"
  carve_first_order(tab)
  drop_at_once(tab)
  tab.reload()
  expect score(tab) == "3 / 30"
}

test "one bad entry in a save costs no other order its stars" {
  set_time_limit(120s)
  tab = open_game()
  tab.store(:local, "progress", `{"best":{"tea":3,"picnic":7,"ski":2}}`)
  tab.reload()
  expect score(tab) == "5 / 30" and order_title(tab) == "The picnic"
  carve_picnic(tab)
  drop_at_once(tab)
  tab.reload()
  expect score(tab) == "8 / 30"
}

test "each order's saved stars stand or fall alone, whatever is beside them" {
  set_time_limit(120s)
  tab = open_game()
  too_deep = "[".repeat(200) + "]".repeat(200)
  for bad in ["4", "-1", "2.5", "1e999", "9".repeat(30), `"3"`, "null", "true", `{}`, too_deep] {
    for (entries, total) in [
      (`"tea":?,"picnic":1,"ski":2`, 3),
      (`"tea":3,"picnic":?,"ski":2.0`, 5),
      (`"tea":3,"picnic":1,"retired":?`, 4),
      (`"tea":1,"ski":1,"ski":?`, 2),
    ] {
      tab.store(:local, "progress", `{"best":{` + entries.replace("?", bad) + "}}")
      expect score(tab) == "{total} / 30"
    }
  }
}

test "a saved slice through the cherry and an unearned pass cost only themselves" {
  set_time_limit(120s)
  tab = open_game()
  tab.store(:local, "progress", `{"best":{"tea":3}}`)
  for (id, saved) in [
    ("tea", SavedCarving { slices: [Slice(28, 90, 28, -90)] }),
    ("twins", SavedCarving { slices: twins_slices }),
    ("picnic", SavedCarving { passes: [:fierce] }),
  ] {
    tab.store(:local, "carving/{id}", json.encode(saved))
  }

  tab.store(:local, "carving/ski", `{"slices":[`)
  tab.store(:local, "order", `"retired"`)
  tab.reload()
  expect order_title(tab) == "The picnic" and standing(tab) == "2 cuts left, 100% left, ordered"
  for title in ["Afternoon tea", "Ski club supper"] {
    open_order(tab, title)
    expect standing(tab) == "3 cuts left, 100% left, ordered"
  }

  open_order(tab, "The twins' party")
  expect standing(tab) == carved_twins and score(tab) == "3 / 30"
}

test "a saved order is held to the rules of a link or a draft, and its carving to the usual ones" {
  set_time_limit(120s)
  tab = open_game()
  greedy = Design { ..tea_design, percent_to_keep: 90 }
  crowded = Design { ..heavy_plan.design, cherry: heavy_plan.design.insets[2].center }
  store_own(tab, 1, Entry { plan: Plan { ..zoe_plan, design: greedy }, stars: 3 })
  store_own(tab, 2, Entry { plan: Plan { title: "Crowded", design: crowded } })
  store_own(tab, 3, Entry {
    ..served_entry("Overcut"),
    carving: SavedCarving { slices: winning.slices + winning.slices },
  })

  tab.store(:local, "order", json.encode(own_key(1)))
  tab.reload()
  expect order_title(tab) == "Afternoon tea" and own_orders(tab) == ["Overcut: 3"]
  open_own(tab, "Overcut")
  expect standing(tab) == uncut_tea
}

test "a pass is saved with its carving if the save is damaged, since that's nobody's work" {
  set_time_limit(120s)
  tab = open_game()
  carve_first_order(tab)
  tab.store(:local, "carving/tea", each(none, some(`{"slices":[`)))
  drop_at_once(tab)
  tab.reload()
  expect standing(tab) == passed_tea
}
