// Steps that the page's tests share.
import json
import test_tabs { BrowserTab, TestColor, css, open_blank_tab, open_tab, wait }
import ../creation { Plan }
import ../entry { Entry }
import ../link { write_link }

pub fn open_game() -> BrowserTab {
  tab = open_tab("/")
  tab.resize(1280, 800)
  tab.set_frame_rate(10)
  wait(200ms)
  tab
}

pub fn open_on_touch_screen(width: Int, height: Int) -> BrowserTab {
  tab = open_blank_tab()
  tab.add_touch_screen()
  tab.resize(width, height)
  tab.set_frame_rate(10)
  tab.visit("/")
  tab
}

pub fn open_on_phone() -> BrowserTab { open_on_touch_screen(360, 640) }

// Returns the pixel that shows a point of the hanging block, whose middle is 35 mm above the
// canvas's.
pub fn pixel(tab: BrowserTab, x: F64, y: F64) -> (F64, F64) {
  box = tab.bounding_box(css("canvas"))
  scale = min(box.width / 372.0, box.height / 460.0)
  (box.width / 2.0 + x * scale, box.height / 2.0 - (y + 35.0) * scale)
}

pub fn color(tab: BrowserTab, x: F64, y: F64) -> TestColor {
  wait(100ms)
  (left, top) = pixel(tab, x, y)
  tab.color_at(css("canvas"), left, top)
}

pub fn is_ice(seen: TestColor) -> Bool { seen.r > 120 and seen.g > 180 and seen.b > 220 }
pub fn is_white(seen: TestColor) -> Bool { (seen.r, seen.g, seen.b) == (255, 255, 255) }
pub fn is_green(seen: TestColor) -> Bool { seen.r < 130 and seen.g > 200 and seen.b < 190 }
pub fn is_unlit(seen: TestColor) -> Bool { (seen.r, seen.g, seen.b) == (120, 128, 189) }
pub fn is_cherry(seen: TestColor) -> Bool { seen.r > 170 and seen.g < 90 and seen.b < 110 }

// Whether the picked slice's line is drawn at this point.
pub fn has_line(tab: BrowserTab, x: F64, y: F64) -> Bool {
  seen = color(tab, x, y)
  seen.r < 80 and seen.g > 200 and seen.b > 190
}

pub fn point(tab: BrowserTab, x: F64, y: F64) {
  (left, top) = pixel(tab, x, y)
  tab.point_at(css("canvas"), left, top)
}

pub fn aim(tab: BrowserTab, x1: F64, y1: F64, x2: F64, y2: F64) {
  point(tab, x1, y1)
  tab.pointer_down()
  point(tab, x2, y2)
}

pub fn swipe(tab: BrowserTab, x1: F64, y1: F64, x2: F64, y2: F64) {
  aim(tab, x1, y1, x2, y2)
  tab.pointer_up()
}

pub fn touch(tab: BrowserTab, finger: Int, x: F64, y: F64) {
  (left, top) = pixel(tab, x, y)
  tab.finger_down(css("canvas"), left, top, finger: finger)
}

pub fn slide(tab: BrowserTab, finger: Int, x: F64, y: F64) {
  (left, top) = pixel(tab, x, y)
  tab.finger_move(css("canvas"), left, top, finger: finger)
}

pub fn advice(tab: BrowserTab) -> Text { tab.texts(css(".advice")).join("") }
pub fn cuts(tab: BrowserTab) -> Text { tab.texts(css(".cuts")).join("") }
pub fn angles(tab: BrowserTab) -> List<Text> { tab.texts(css(".angles span")) }

// The stem at each angle that says "ends here".
pub fn marked_stems(tab: BrowserTab) -> List<Text> { tab.texts(css(".angles span:has(+ b)")) }

// Whether the card warns that it couldn't save. If it doesn't, no trace of the warning is left.
pub fn warns(tab: BrowserTab) -> Bool {
  is_shown = tab.is_visible("Couldn't save. A reload would lose your changes.")
  expect tab.count(css(".unsaved")) == if is_shown { 1 } else { 0 }
  expect tab.count(css(".brief .unsaved")) == tab.count(css(".unsaved"))
  is_shown
}

pub fn drop_at_once(tab: BrowserTab) {
  tab.click("Drop it in")
  tab.click("Skip ahead")
}

// This one slice earns the first order's three stars.
pub fn carve_first_order(tab: BrowserTab) { swipe(tab, 17.0, 90.0, 127.0, -50.0) }

// This one leaves its stem crooked.
pub fn carve_first_order_for_two_stars(tab: BrowserTab) { swipe(tab, 33.0, 90.0, 143.0, -50.0) }

// This one earns the picnic's three stars.
pub fn carve_picnic(tab: BrowserTab) { swipe(tab, -33.0, 128.0, -121.0, -52.0) }

// These slices leave 91%, and would pass in both of the order's tubs.
pub fn carve_twins(tab: BrowserTab) {
  swipe(tab, -110.0, 81.0, 90.0, 102.0)
  swipe(tab, -123.0, 56.0, -45.0, -128.0)
}

pub fn open_twins_and_pass_salty(tab: BrowserTab) {
  open_order(tab, "The twins' party")
  carve_twins(tab)
  drop_at_once(tab)
}

pub fn open_order(tab: BrowserTab, title: Str) {
  tab.click("Orders")
  tab.click(css(".orders b", text: title))
}

pub fn score(tab: BrowserTab) -> Text { tab.texts(css(".score")).join("") }
pub fn order_title(tab: BrowserTab) -> Text { tab.texts(css("h2")).join("") }
pub fn chosen_tub(tab: BrowserTab) -> Text { tab.texts(css("[aria-pressed=true] b")).join("") }

// The cuts, the ice and each ordered tub's mark, as in "3 cuts left, 100% left, ordered".
pub fn standing(tab: BrowserTab) -> Text { tab.texts(css(".cuts, .goals small, mark")).join(", ") }

// How the first order and the twins' stand, before and after the slices above.
pub const uncut_tea = "3 cuts left, 100% left, ordered"
pub const carved_tea = "2 cuts left, 89% left, ordered"
pub const passed_tea = "2 cuts left, 89% left, passed"
pub const uncut_twins = "3 cuts left, 100% left, ordered, ordered"
pub const carved_twins = "1 cut left, 91% left, ordered, ordered"
pub const half_done_twins = "1 cut left, 91% left, passed, ordered"
pub const served_twins = "1 cut left, 91% left, passed, passed"

pub fn new_order(tab: BrowserTab) {
  tab.click("Orders")
  tab.click("New order")
}

// Makes a draft of the open order, and goes from Design to Carve.
pub fn new_order_to_carve(tab: BrowserTab) {
  new_order(tab)
  tab.click("Carve")
}

// Makes a draft of the first order, and takes the slice that earns its three stars.
pub fn carve_new_order(tab: BrowserTab) {
  new_order_to_carve(tab)
  carve_first_order(tab)
}

pub fn new_order_called(tab: BrowserTab, title: Str) {
  new_order(tab)
  enter(tab, "Title", title)
}

pub fn enter(tab: BrowserTab, field: Str, text: Str) {
  tab.type(field, text)
  tab.press_in(field, "enter")
}

// Enters each figure in the field that's named before it.
pub fn fill_in(tab: BrowserTab, figures: [(Str, Int)]) {
  for (field, figure) in figures { enter(tab, field, "{figure}") }
}

pub fn open_own(tab: BrowserTab, title: Str) {
  tab.click("Orders")
  tab.click(css(".own b", text: title))
}

// The player's own orders, as in "Mine: Draft" or "Yours: 2".
pub fn own_orders(tab: BrowserTab) -> List<Text> {
  tab.click("Orders")
  titles = tab.texts(css(".own b"))
  listed = List.filled_by(titles.size, i => {
    tile = ".own > :nth-child({i + 1})"
    stars = tab.count(css("{tile} .earned"))
    "{titles[i]}: {tab.texts(css("{tile} .badge")).first() else "{stars}"}"
  })

  tab.click("Close")
  listed
}

pub fn delete_own(tab: BrowserTab, title: Str) {
  tab.click("Orders")
  tab.click("Delete {title}")
  tab.click(css(".confirm-buttons .danger"))
  tab.click("Close")
}

// A lower number is older.
pub fn own_key(number: Int) -> Text { "own/00000000-0000-7000-8000-{number.zero_pad(12)}" }

pub fn store_own(tab: BrowserTab, number: Int, entry: Entry) {
  tab.store(:local, own_key(number), json.encode(entry))
}

pub fn link_to(plan: Plan) -> Text { "/#{write_link(plan)}" }
