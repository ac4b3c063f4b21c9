import test_tabs { css }
import ./page/steps {
  advice, aim, angles, carve_new_order, color, cuts, fill_in, is_cherry, new_order, open_game,
  open_on_phone, slide, swipe, touch,
}
import ./samples { heavy_plan }

// The cherry is at (-30, 45), the tip of its stem at (-30, 67), and a cork at (-30, 10).
test "a press takes the nearest thing, if there's one within reach" {
  presses: List<(i8, i8)> = [(-30, 59), (-30, 61), (-30, 28), (-30, 27), (35, 40), (33, 40)]
  expect presses.map(it => grip_at(heavy_plan.design, Point(it.0, it.1))?.handle)
    == [some(Handle.cherry), some(:stem), some(:cherry), some(:inset(2)), some(:inset(0)), none]
}

test "the ring follows a drag of the cherry or its stem, which is kept once it's let go"
    with test_tabs {
  set_time_limit(120s)
  tab = open_game()
  new_order(tab)
  aim(tab, 37.0, 58.0, 28.0, 100.0)
  expect angles(tab)[0] != "Stem 24° right" and tab.value("Stem, ° right") == "24"
  tab.pointer_up()
  aim(tab, 30.0, 36.0, 2.0, 43.0)
  expect angles(tab)[..2] == ["Stem straight up", "Cherry 22 mm clear"]
  expect is_cherry(color(tab, 0.0, 45.0))
  tab.pointer_up()
  tab.reload()
  expect ["Cherry x", "Cherry y", "Stem, ° right"].map(it => tab.value(it)) == ["0", "45", "0"]
}

test "a tap, a refused drag and one that's called off all leave the carving alone" with test_tabs {
  set_time_limit(120s)
  tab = open_game()
  carve_new_order(tab)
  tab.click("Design")
  swipe(tab, 40.0, 58.0, 40.0, 58.0)
  reason = "The cherry has to be wholly inside the ice, clear of its edge."
  aim(tab, 28.0, 38.0, 95.0, 0.0)
  expect advice(tab) == reason and is_cherry(color(tab, 28.0, 38.0))
  tab.pointer_up()
  expect advice(tab) == reason
  aim(tab, 28.0, 38.0, 0.0, 0.0)
  tab.press("escape")
  tab.pointer_up()
  expect cuts(tab) == "2 cuts left" and tab.value("Cherry x") == "28" and advice(tab) != reason
}

test "on a phone a finger drags a stone, unless its touch is canceled or a second joins it"
    with test_tabs {
  set_time_limit(120s)
  tab = open_on_phone()
  new_order(tab)
  tab.click("Add a stone")
  fill_in(tab, [("Radius 1", 20)])
  for (is_joined, is_canceled) in [(true, true), (true, false), (false, true), (false, false)] {
    touch(tab, 1, 0.0, 0.0)
    slide(tab, 1, -84.0, -20.0)
    if is_joined {
      touch(tab, 2, 28.0, 38.0)
      slide(tab, 2, 28.0, 10.0)
      tab.finger_up(finger: 2)
    }

    if is_canceled { tab.cancel_touch() } else { tab.finger_up() }
    expect ["Stone 1 x", "Stone 1 y", "Cherry y"].map(it => tab.value(it))
      == if is_joined or is_canceled { ["0", "0", "38"] } else { ["-84", "-20", "38"] }
  }

  expect not tab.overflows_horizontally(css("html"))
    and not tab.overflows_horizontally(css(".ticket"))
}
