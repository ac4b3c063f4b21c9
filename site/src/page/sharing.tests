// Sending a finished order's link, and opening a friend's.
import test_tabs { BrowserTab, css, open_tab }
import ../creation { Plan }
import ../design { Design }
import ../entry { Entry }
import ../samples { heavy_plan, tea_design, zoe_plan }
import ../saved_carving { SavedCarving }
import ../slice { Slice }
import ./steps {
  advice, carve_first_order, carved_tea, chosen_tub, delete_own, drop_at_once, link_to,
  new_order_called, open_game, open_order, open_own, order_title, own_orders, score, standing,
  store_own, swipe, uncut_tea,
}

with test_tabs

fn notices(tab: BrowserTab) -> Text { tab.texts(css(".toast")).join(" ") }

test "the link that's copied gives a friend the same order, uncut and with no stars" {
  set_time_limit(120s)
  tab = open_game()
  new_order_called(tab, zoe_plan.title)
  tab.click("Carve")
  carve_first_order(tab)
  drop_at_once(tab)
  expect not tab.is_visible("Copy link")
  for target in ["Finish", "Copy link"] { tab.click(target) }

  address = tab.copied() else panic("nothing was copied")
  expect address == tab.value("Link") and address.starts_with("http") and address.size < 2000
  expect address.ends_with(link_to(zoe_plan))
  friend = open_tab(link_to(zoe_plan), browser: "friend")
  expect order_title(friend) == zoe_plan.title and friend.value("Link").ends_with(link_to(zoe_plan))
  expect standing(friend) == uncut_tea
  expect own_orders(friend) == ["{zoe_plan.title}: 0"]
}

test "a link adds its order once, opens it as it was left, and isn't followed again at a reload" {
  set_time_limit(3m)
  tab = open_game()
  tab.store(:local, "progress", `{"best":{"tea":3}}`)
  tab.click("Help")
  tab.visit(link_to(heavy_plan))
  expect order_title(tab) == "Heavy going" and chosen_tub(tab) == "Mild" and tab.address() == "/"
  expect standing(tab) == "3 cuts left, 100% left, ordered, ordered" and score(tab) == "3 / 30"
  for target in ["Hint", "Next hint", "Next hint"] { tab.click(target) }

  expect advice(tab).contains("would take 3 slices, and has marked 3")
  swipe(tab, 45.0, 90.0, 45.0, -90.0)
  open_order(tab, "The picnic")
  tab.reload()
  expect order_title(tab) == "The picnic"
  tab.visit(link_to(heavy_plan))
  expect standing(tab) == "2 cuts left, 71% left, ordered, ordered" and score(tab) == "3 / 30"
  expect own_orders(tab) == ["Heavy going: 0"]
  delete_own(tab, "Heavy going")
  tab.reload()
  expect order_title(tab) == "Afternoon tea"
    and own_orders(tab).is_empty()
    and score(tab) == "3 / 30"
  tab.back()
  expect own_orders(tab).is_empty()
}

test "a bad link is refused with a reason, and leaves the game and the book as they were" {
  set_time_limit(3m)
  tab = open_game()
  store_own(tab, 1, Entry { plan: zoe_plan, stars: 2 })
  open_order(tab, "The picnic")
  whole = link_to(zoe_plan)
  for (link, reason) in [
    (Text(whole.first_bytes(whole.size / 2)), "can't be read"),
    (link_to(Plan { ..zoe_plan, design: Design { ..tea_design, percent_to_keep: 90 } }), "refused"),
    (link_to(Plan { ..zoe_plan, hints: [Slice(28, 90, 28, -90)] }), "refused"),
    (link_to(Plan { ..heavy_plan, design: Design { ..heavy_plan.design, cuts: 2 } }), "refused"),
  ] {
    other = open_tab(link)
    expect notices(other).contains(reason) and order_title(other) == "The picnic"
    expect other.address() == "/" and own_orders(other) == ["{zoe_plan.title}: 2"]
    other.close()
  }
}

test "a full book refuses a new link, but opens the order of one that it has" {
  set_time_limit(3m)
  tab = open_game()
  for number in 1..30 {
    store_own(tab, number, Entry { plan: Plan { ..heavy_plan, hints: none } })
  }

  store_own(tab, 30, Entry {
    plan: zoe_plan,
    carving: SavedCarving { slices: [Slice(17, 90, 127, -50)] },
  })

  tab.visit(link_to(heavy_plan))
  expect notices(tab).contains("room for only 30") and order_title(tab) == "Afternoon tea"
  tab.visit(link_to(zoe_plan))
  expect order_title(tab) == zoe_plan.title and standing(tab) == carved_tea
  expect tab.stored_keys(:local).count(key => key.starts_with("own/")) == 30
}

// This is written out, so that it stays as an earlier version sent it.
const old_link = "/#order=eyJ0aXRsZSI6IkFmdGVybm9vbiB0ZWEiLCJkZXNpZ24iOnsib3V0bGluZSI6InRlYSIsIm"
  + "NoZXJyeSI6eyJ4IjoyOCwieSI6Mzh9LCJzdGVtIjoyNCwiaW5zZXRzIjpbXSwidHVicyI6WyJmaWVy"
  + "Y2UiXSwiY3V0cyI6MywicGVyY2VudF90b19rZWVwIjo4NX0sImhpbnRzIjpbeyJmcm9tIjp7IngiOj"
  + "EyNywieSI6LTUwfSwidG8iOnsieCI6MTcsInkiOjkwfX1dfQ"

test "an earlier version's link opens, and choosing its order again disturbs nothing" {
  set_time_limit(120s)
  tab = open_tab(old_link)
  tab.set_frame_rate(10)
  expect order_title(tab) == "Afternoon tea" and tab.is_visible("Finished order")
  expect standing(tab) == uncut_tea and own_orders(tab) == ["Afternoon tea: 0"]
  expect tab.value("Link").ends_with(old_link)
  carve_first_order(tab)
  for button in ["Hint", "Fresh block", "Drop it in"] { tab.click(button) }

  open_own(tab, "Afternoon tea")
  expect tab.is_visible("Skip ahead") and tab.is_visible("Hide hints")
  tab.click("Undo")
  expect standing(tab) == carved_tea
}
