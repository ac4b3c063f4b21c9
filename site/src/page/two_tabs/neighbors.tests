// Drawn sessions in two tabs, in which no move may harm an order that it isn't about.
import random
import test_tabs { BrowserTab, css }
import ../../creation { Plan }
import ../../entry { read_entry }
import ../../samples { finished_plan }
import ../steps {
  carve_first_order, delete_own, drop_at_once, enter, link_to, new_order_called, open_game,
  order_title, own_orders,
}

with test_tabs

type Move = make | link | open | delete | serve | finish | redesign | undo | reload

// Making and serving come more often than the rest, so that drafts get finished.
const moves: List<Move> = [
  :make, :make, :link, :open, :open, :delete, :serve, :serve, :serve, :finish, :finish, :finish,
  :redesign, :undo, :reload,
]

fn save_of(tab: BrowserTab) -> Map<Text, Text> {
  keys = tab.stored_keys(:local).filter(key => key != "order")
  Map.of(keys, key => (key, tab.stored(:local, key) else panic("it has just gone")))
}

fn plan_in(text: Str) -> Plan? { read_entry(text)?.plan }

// Each order has its own title. This returns that of the one which the move may change, if any.
fn play(move: Move, tab: BrowserTab, step: Int, chosen: Text?) -> Text? {
  (title, is_draft) = (order_title(tab), tab.is_visible("Design"))
  match move {
    :make => new_order_called(tab, "Made {step}")
    :link => tab.visit(link_to(finished_plan("Sent {step % 2}")))
    :open => {
      target = css(".own b", text: try chosen)
      for button in ["Orders", target] { tab.click(button) }
    }
    :delete => {
      delete_own(tab, try chosen)
      return chosen
    }
    :serve => {
      if is_draft { tab.click("Carve") }
      carve_first_order(tab)
      drop_at_once(tab)
      tab.press("d")
      return title
    }
    :finish => if is_draft and tab.is_enabled("Finish") {
      tab.click("Finish")
      return title
    }
    :redesign => if is_draft {
      tab.click("Design")
      enter(tab, "Ice to keep, %", "{50 + step % 30}")
      return title
    }
    :undo => {
      // In the title's field, these keys would undo the typing and not a slice.
      if is_draft { tab.click("Carve") }
      tab.press("ctrl+z")
      return title
    }
    :reload => tab.reload()
  }

  none
}

test "whatever two tabs do, no other order changes, and none comes back or is unfinished" {
  set_time_limit(5m)
  var rng = random.new(each(1, 2)), gone = Set<Text>(), finishes = 0
  tabs = [open_game(), open_game()]
  for step in 0..50 {
    (tab, move) = (tabs[step / 4 % 2], moves[rng.below(moves.size)])
    before = save_of(tab)
    titles = before.values().filter_map(text => plan_in(text)?.title)
    chosen = if titles.is_empty() { none } else { some(titles[rng.below(titles.size)]) }
    target = play(move, tab, step, chosen)
    after = save_of(tab)
    if move == :finish and target is not none { finishes += 1 }
    for key, text in before {
      if (plan_in(text)?.title else "Afternoon tea") != target {
        expect after.get(key) == text
      } else if move == :delete {
        expect not after.has(key)
        gone.add(key)
      } else if read_entry(text) is some(entry) and entry.plan.hints is not none {
        now = read_entry(after.get(key) else "") else panic("a finished order was lost")
        expect now.plan == entry.plan and now.stars >= entry.stars
      }
    }

    expect after.keys().all(key => not gone.has(key))
    if step % 10 == 9 {
      for each_tab in tabs { each_tab.reload() }
    }
  }

  expect own_orders(tabs[0]) == own_orders(tabs[1])

  // Otherwise the session was too idle to show anything.
  expect finishes > 0 and gone.size > 0
}
