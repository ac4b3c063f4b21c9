// Several fingers on the canvas at once.
import test_tabs { BrowserTab, css }
import ./playing {
  carve_first_order, carve_twins_and_pass_salty, new_order, open_on_phone, pixel, standing,
}

with test_tabs

fn touch(tab: BrowserTab, finger: Int, x: F64, y: F64) {
  (left, top) = pixel(tab, x, y)
  tab.finger_down(css("canvas"), left, top, finger: finger)
}

fn slide(tab: BrowserTab, finger: Int, x: F64, y: F64) {
  (left, top) = pixel(tab, x, y)
  tab.finger_move(css("canvas"), left, top, finger: finger)
}

test "a pinch takes no slice, whichever finger lifts first, and one finger then does" {
  set_time_limit(120s)
  tab = open_on_phone()
  carve_twins_and_pass_salty(tab)
  tab.reload()
  touch(tab, 1, -60.0, -10.0)
  touch(tab, 2, -60.0, 30.0)
  slide(tab, 1, -60.0, -80.0)
  slide(tab, 2, -60.0, 90.0)
  for finger in each([1, 2], [2, 1]) { tab.finger_up(finger: finger) }

  expect standing(tab) == "1 cut left, 91% left, passed, ordered"
  touch(tab, 1, -60.0, -10.0)
  slide(tab, 1, -60.0, -80.0)
  tab.finger_up()
  expect standing(tab) == "0 cuts left, 79% left, ordered, ordered"
}

test "a second finger calls off a drag of the cherry, which keeps the carving" {
  set_time_limit(120s)
  tab = open_on_phone()
  new_order(tab)
  tab.click("Carve")
  carve_first_order(tab)
  tab.click("Design")
  touch(tab, 1, 28.0, 38.0)
  slide(tab, 1, 48.0, 38.0)
  touch(tab, 2, -60.0, -30.0)
  for finger in each([1, 2], [2, 1]) { tab.finger_up(finger: finger) }

  expect tab.value("Cherry x") == "28" and tab.value("Cherry y") == "38"
  tab.click("Carve")
  expect standing(tab) == "2 cuts left, 89% left, ordered"
}
