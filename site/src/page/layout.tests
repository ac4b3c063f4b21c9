// How the page fits windows of each size.
import test_tabs { BrowserTab, css }
import ../orders { orders }
import ./steps {
  advice, aim, carve_first_order, drop_at_once, has_line, new_order_to_carve, open_game,
  open_on_phone, open_order, pixel, warns,
}

with test_tabs

test "the busiest order fits a small phone or window, with its main button in view" {
  tab = open_game()
  tab.resize(each(360, 790, 1170), 700)
  open_order(tab, "The wedding")
  tab.click("Hint")
  button = tab.bounding_box("Drop it in")
  expect not tab.overflows_horizontally(css("html"))
    and not tab.overflows_horizontally(css(".controls"))
  expect button.y + button.height <= 700.0
}

test "a narrow window says all that a wide one does, on the page and in its dialogs" {
  set_time_limit(120s)
  button = each("Help", "Orders", "Hint")
  tab = open_game()
  tab.click(button)
  wide = tab.screen()
  for width in [1000, 790, 640, 320] {
    tab.resize(width, 700)
    expect tab.screen() == wide
    if button != "Hint" { expect not tab.overflows_horizontally(css("dialog")) }
  }
}

test "Served! covers neither the scales nor the advice, on a phone or in any wider window" {
  set_time_limit(120s)
  tab = open_game()
  tab.set_reduced_motion(true)
  carve_first_order(tab)
  drop_at_once(tab)
  for width in [360, 780, 790, 1170, 1262, 1280] {
    tab.resize(width, 640)
    served = tab.bounding_box(css(".served"))
    for other in [".scales", ".advice"] { expect not served.overlaps(tab.bounding_box(css(other))) }
  }
}

// With its beads, the ring reaches 190 mm from the middle of the block.
fn expect_ring_above_buttons(tab: BrowserTab) {
  canvas = tab.bounding_box(css("canvas"))
  (top, bottom) = (pixel(tab, 0.0, 190.0).1, pixel(tab, 0.0, -190.0).1)
  expect canvas.y >= 0.0 and top >= 0.0 and bottom <= canvas.height
  for button in tab.bounding_boxes(css(".shifts button, .controls .primary")) {
    expect button.y >= canvas.y + canvas.height and button.y + button.height <= 640.0
    expect button.x >= 0.0 and button.x + button.width <= 360.0 and button.height >= 44.0
  }
}

test "a phone shows the whole ring and the buttons at once, on every order and on a draft" {
  set_time_limit(3m)
  tab = open_on_phone()
  for order in orders {
    open_order(tab, order.title)
    expect_ring_above_buttons(tab)
  }

  new_order_to_carve(tab)
  expect_ring_above_buttons(tab)
}

test "on a phone, nothing moves under a finger, whatever a shift does to the advice or the save" {
  set_time_limit(120s)
  tab = open_on_phone()
  fixed = css("canvas, .shifts button")
  before = tab.bounding_boxes(fixed)
  carve_first_order(tab)
  tab.click(css(".tub-bitter"))
  tab.scroll_by(css(".advice"), 0.0, -2000.0)
  tab.set_storage_full(true)
  for button in ["Deeper", "Deeper", "Deeper", "Drop it in", "Slice 1", "Shallower"] {
    tab.tap(button)
    expect tab.bounding_boxes(fixed) == before
  }

  expect warns(tab) and has_line(tab, 71.0, 20.0)
}

test "in a wider window, longer advice moves neither the buttons nor the canvas" {
  set_time_limit(120s)
  tab = open_game()
  open_order(tab, "Whisky tasting")
  for width in [900, 1170, 1262, 1280] {
    tab.resize(width, 800)
    before = tab.bounding_boxes(css("canvas, .shifts button"))
    aim(tab, -105.0, -27.0, -32.0, 104.0)
    expect advice(tab) == "It could float upright, but would end at 176° left. Let go to slice."
    expect tab.bounding_boxes(css("canvas, .shifts button")) == before
    tab.press("escape")
    tab.pointer_up()
  }
}
