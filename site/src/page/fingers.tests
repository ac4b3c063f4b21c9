// Playing by touch, with one finger or several.
import random
import test_tabs { BrowserTab, css }
import ./steps {
  aim, angles, carve_new_order, carved_tea, cuts, fill_in, half_done_twins, new_order,
  open_on_phone, open_on_touch_screen, open_twins_and_pass_salty, slide, standing, swipe, touch,
}

with test_tabs

test "a pinch takes no slice, whichever finger lifts first, and one finger then does" {
  set_time_limit(120s)
  tab = open_on_phone()
  open_twins_and_pass_salty(tab)
  tab.reload()
  touch(tab, 1, -60.0, -10.0)
  touch(tab, 2, -60.0, 30.0)
  slide(tab, 1, -60.0, -80.0)
  slide(tab, 2, -60.0, 90.0)
  for finger in each([1, 2], [2, 1]) { tab.finger_up(finger: finger) }

  expect standing(tab) == half_done_twins
  touch(tab, 1, -60.0, -10.0)
  slide(tab, 1, -60.0, -80.0)
  tab.finger_up()
  expect standing(tab) == "0 cuts left, 79% left, ordered, ordered"
}

test "a second finger calls off a drag of the cherry, which keeps the carving" {
  set_time_limit(120s)
  tab = open_on_phone()
  carve_new_order(tab)
  tab.click("Design")
  touch(tab, 1, 28.0, 38.0)
  slide(tab, 1, 48.0, 38.0)
  touch(tab, 2, -60.0, -30.0)
  for finger in each([1, 2], [2, 1]) { tab.finger_up(finger: finger) }

  expect tab.value("Cherry x") == "28" and tab.value("Cherry y") == "38"
  tab.click("Carve")
  expect standing(tab) == carved_tea
}

// The angles follow a drag before it's let go, so this shows one that has begun too.
fn state(tab: BrowserTab) -> List<Text> {
  [tab.stored(:local, tab.stored_keys(:local).last() else "") else ""] + angles(tab)
}

test "from a second finger until the last has lifted, nothing is dragged, and then one finger is" {
  set_time_limit(5m)
  is_designing = each(false, true)
  var rng = random.new(1)
  tab = open_on_phone()
  new_order(tab)
  if not is_designing { tab.click("Carve") }

  // Each finger goes down where it would take the cherry, or else start a slice.
  (x, y) = if is_designing { (28.0, 38.0) } else { (-60.0, 38.0) }
  before = state(tab)
  for _ in 0..8 {
    var down: List<Int> = [1, 2]
    touch(tab, 1, x, y)
    if rng.below(2) == 0 { slide(tab, 1, x, 0.0) }
    touch(tab, 2, x + 5.0, y)
    while not down.is_empty() {
      expect state(tab) == before
      finger = 1 + rng.below(3)
      match (down.has(finger), rng.below(8)) {
        (_, 0) => swipe(tab, x, y, x, 0.0)
        (false, 1..=4) => {
          touch(tab, finger, x, y)
          slide(tab, finger, x, 10.0)
          down.push(finger)
        }
        (false, _) => continue
        (true, 1) => {
          tab.cancel_touch()
          down.clear()
        }
        (true, 2) => slide(tab, finger, x, -10.0)
        (true, _) => {
          tab.finger_up(finger: finger)
          down.retain(it => it != finger)
        }
      }
    }

    expect state(tab) == before
    touch(tab, 1, x, y)
    slide(tab, 1, x, 0.0)
    expect state(tab) != before
    tab.press("escape")
    tab.finger_up()
  }
}

test "fingers that lift behind a dialog don't keep the next from slicing" {
  set_time_limit(120s)
  tab = open_on_phone()
  touch(tab, 1, -60.0, 0.0)
  touch(tab, 2, -60.0, 40.0)
  tab.press_in("Help", "enter")
  for finger in [1, 2] { tab.finger_up(finger: finger) }

  tab.click("Close")
  touch(tab, 1, -60.0, 60.0)
  slide(tab, 1, -60.0, -60.0)
  tab.finger_up()
  expect standing(tab) == "2 cuts left, 79% left, ordered"
}

test "one finger doesn't disturb the mouse's drag, and a second calls it off" {
  set_time_limit(120s)
  fingers = each(1, 2)
  tab = open_on_phone()
  aim(tab, -60.0, 60.0, -60.0, -60.0)
  for finger in 1..=fingers { touch(tab, finger, 60.0 * F64(finger), 0.0) }

  for finger in 1..=fingers { tab.finger_up(finger: finger) }

  tab.pointer_up()
  expect cuts(tab) == if fingers == 1 { "2 cuts left" } else { "3 cuts left" }
}

test "neither a second finger nor a canceled touch slices" {
  tab = open_on_touch_screen(1280, 800)
  touch(tab, 1, -60.0, 90.0)
  slide(tab, 1, -60.0, -90.0)
  touch(tab, 2, -170.0, 180.0)
  tab.finger_up(finger: 2)
  tab.cancel_touch()
  touch(tab, 1, -60.0, 90.0)
  slide(tab, 1, -60.0, -90.0)
  tab.cancel_touch()
  expect cuts(tab) == "3 cuts left"
  touch(tab, 1, -60.0, 90.0)
  slide(tab, 1, -60.0, -90.0)
  tab.finger_up()
  expect cuts(tab) == "2 cuts left"
}

test "on a phone a finger drags a stone, unless its touch is canceled or a second joins it" {
  set_time_limit(120s)
  tab = open_on_phone()
  new_order(tab)
  tab.click("Add a stone")
  fill_in(tab, [("Radius 1", 20)])
  for (is_joined, is_canceled) in [(true, true), (true, false), (false, true), (false, false)] {
    touch(tab, 1, 0.0, 0.0)
    slide(tab, 1, -84.0, -20.0)
    if is_joined {
      touch(tab, 2, 28.0, 38.0)
      slide(tab, 2, 28.0, 10.0)
      tab.finger_up(finger: 2)
    }

    if is_canceled { tab.cancel_touch() } else { tab.finger_up() }
    expect ["Stone 1 x", "Stone 1 y", "Cherry y"].map(it => tab.value(it))
      == if is_joined or is_canceled { ["0", "0", "38"] } else { ["-84", "-20", "38"] }
  }

  expect not tab.overflows_horizontally(css("html"))
    and not tab.overflows_horizontally(css(".ticket"))
}

test "a finger neither takes the cherry from the mouse, nor drags a stone meanwhile" {
  set_time_limit(120s)
  tab = open_on_touch_screen(1280, 800)
  new_order(tab)
  tab.click("Add a stone")
  aim(tab, 28.0, 38.0, 48.0, 38.0)
  touch(tab, 1, 0.0, 0.0)
  slide(tab, 1, -50.0, 0.0)
  tab.finger_up()
  tab.pointer_up()
  expect ["Cherry x", "Cherry y", "Stone 1 x", "Stone 1 y"].map(it => tab.value(it))
    == ["48", "38", "0", "0"]
}
