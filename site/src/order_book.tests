// What the book shows while it's open.
import test_tabs { BrowserTab, becomes_true, css }
import ./entry { Entry }
import ./page/steps {
  carve_first_order, carve_first_order_for_two_stars, link_to, open_game, open_order, score,
  store_own,
}
import ./samples { draft_plan, finished_plan, zoe_plan }

with test_tabs

fn drop_behind_the_book(tab: BrowserTab) {
  for button in ["Drop it in", "Orders"] { tab.click(button) }

  expect tab.count(css(".served")) == 0
  expect becomes_true(20s, () => tab.count(css(".served")) == 1)
}

test "the open book shows the stars of a friend's order as soon as its drop ends" {
  set_time_limit(120s)
  tab = open_game()
  tab.visit(link_to(zoe_plan))
  carve_first_order(tab)
  drop_behind_the_book(tab)
  expect tab.count(css(".own .earned")) == 3 and score(tab) == "0 / 30"
}

// Each order that has stars or is a draft, as in "Mine: 2".
fn tiles(tab: BrowserTab) -> Text {
  starred = [1, 2, 3].flat_map(stars => {
    tile =
      ".orders button:has(.earned:nth-child({stars})):not(:has(.earned:nth-child({stars + 1})))"
    tab.texts(css("{tile} b")).map(title => "{title}: {stars}")
  })

  (starred + tab.texts(css(".orders button:has(.badge) b"))).join(", ")
}

type Trouble = no_trouble | full_storage | newer_tab

test "after any drop, the open book shows just what it would if it were opened again" {
  set_time_limit(5m)
  (title, expected) = each(
    ("Afternoon tea", "Mine: 1, Afternoon tea: 2, Sketch"),
    ("Mine", "Mine: 2, Sketch"),
    ("Sketch", "Mine: 1, Sketch"),
  )
  trouble = each(Trouble.all)
  tab = open_game()
  store_own(tab, 1, Entry { plan: finished_plan("Mine"), stars: 1 })
  store_own(tab, 2, Entry { plan: draft_plan("Sketch") })
  open_order(tab, title)
  if title == "Sketch" { tab.click("Carve") }
  carve_first_order_for_two_stars(tab)
  tab.set_storage_full(trouble == :full_storage)
  if trouble == :newer_tab {
    other = open_game()
    other.click("Undo")
    other.close()
  }

  drop_behind_the_book(tab)
  expect tiles(tab) == expected
  for button in ["Close", "Orders"] { tab.click(button) }

  expect tiles(tab) == expected
}
