// Picking a slice, and shifting it by a millimeter.
import test_tabs { BrowserTab, css, open_tab, wait }
import ../samples { finished_plan }
import ./steps {
  advice, carve_first_order, carve_twins, carved_tea, carved_twins, color, cuts, drop_at_once,
  has_line, is_ice, link_to, marked_stems, new_order, new_order_to_carve, open_game, open_order,
  score, standing, swipe,
}

with test_tabs

fn press(tab: BrowserTab, button: Str, times: Int) {
  for _ in 0..times { tab.click(button) }
}

fn picked(tab: BrowserTab) -> Text { tab.texts(css(".pick[aria-pressed=true]")).join("") }

fn shift_twins(tab: BrowserTab) {
  open_order(tab, "The twins' party")
  carve_twins(tab)
  expect standing(tab) == carved_twins
  for (tub, stem) in [("fierce", "Stem 4° right"), ("salty", "Stem 3° right")] {
    tab.click(css(".tub-{tub}"))
    expect marked_stems(tab) == [stem]
  }

  tab.click("Slice 1")
  press(tab, "Shallower", 2)
}

test "ten presses of Deeper earn the third star, whichever end the slice was drawn from" {
  set_time_limit(120s)
  (x1, y1, x2, y2) = each((27.0, 90.0, 137.0, -50.0), (137.0, -50.0, 27.0, 90.0))
  tab = open_game()
  expect ["Slice 1", "Deeper", "Shallower"].all(button => tab.is_disabled(button))
  swipe(tab, x1, y1, x2, y2)
  expect standing(tab) == "2 cuts left, 92% left, ordered"
    and marked_stems(tab) == ["Stem 6° right"]
  press(tab, "Deeper", 10)
  expect standing(tab) == carved_tea
  expect tab.stored(:local, "carving/tea")
    == `{"slices":[{"from":{"x":127,"y":-50},"to":{"x":17,"y":90}}],"passes":[]}`
  drop_at_once(tab)
  expect advice(tab).starts_with("Lovely! The stem points 2° right") and score(tab) == "3 / 30"
}

test "shifts outlast a reload, and their opposites give back the slice" {
  set_time_limit(120s)
  tab = open_game()
  swipe(tab, 27.0, 90.0, 137.0, -50.0)
  before = (tab.screen(), tab.stored(:local, "carving/tea"))
  press(tab, "Deeper", 10)
  tab.reload()
  expect standing(tab) == carved_tea and marked_stems(tab) == ["Stem 2° right"]
  press(tab, "Shallower", 10)
  expect standing(tab) == "2 cuts left, 92% left, ordered"
    and marked_stems(tab) == ["Stem 6° right"]
  expect (tab.screen(), tab.stored(:local, "carving/tea")) == before
}

test "an earlier slice is shifted by itself, and both tubs then end straight up" {
  set_time_limit(120s)
  tab = open_game()
  shift_twins(tab)
  expect standing(tab) == "1 cut left, 92% left, ordered, ordered"
  expect tab.stored(:local, "carving/twins")
    == `{"slices":[{"from":{"x":90,"y":104},"to":{"x":-110,"y":83}},`
      + `{"from":{"x":-123,"y":56},"to":{"x":-45,"y":-128}}],"passes":[]}`
  for tub in ["salty", "fierce"] {
    tab.click(css(".tub-{tub}"))
    drop_at_once(tab)
    expect advice(tab).starts_with("Lovely! The stem points straight up")
  }

  expect score(tab) == "3 / 30"
}

test "Undo takes back the last slice whole, and leaves an earlier one shifted" {
  set_time_limit(120s)
  tab = open_game()
  shift_twins(tab)
  tab.click("Undo")
  expect cuts(tab) == "2 cuts left" and marked_stems(tab) == ["Stem 36° right"]
  press(tab, "Deeper", 2)
  expect marked_stems(tab) == ["Stem 34° right"]
}

test "a shift works with no cuts left, and calls off a drop" {
  set_time_limit(120s)
  tab = open_game()
  open_order(tab, "Fencers' dinner")
  swipe(tab, -53.0, 90.0, -47.0, -90.0)
  expect standing(tab) == "0 cuts left, 76% left, ordered"
    and marked_stems(tab) == ["Stem 13° right"]
  tab.click("Drop it in")
  wait(1s)
  expect advice(tab) == "In it goes…"
  tab.click("Deeper")
  expect tab.name_of(css("canvas")) == "A block of ice, over the bitter tub"
  press(tab, "Deeper", 6)
  drop_at_once(tab)
  expect advice(tab).starts_with("Lovely! The stem points 1° right") and score(tab) == "3 / 30"
  expect standing(tab) == "0 cuts left, 73% left, passed"
}

test "a draft's shifted slice becomes its link's hint" {
  set_time_limit(120s)
  tab = open_game()
  new_order(tab)
  expect not tab.is_visible("Deeper")
  tab.click("Carve")
  swipe(tab, 27.0, 90.0, 137.0, -50.0)
  press(tab, "Deeper", 10)
  drop_at_once(tab)
  tab.click("Finish")

  // That plan's one hint runs through (17, 90) and (127, -50). Shifting the carving leaves it.
  link = link_to(finished_plan("Afternoon tea"))
  tab.click("Shallower")
  expect standing(tab) == carved_tea and tab.value("Link").ends_with(link)
  expect open_tab(link, browser: "friend").value("Link").ends_with(link)
}

test "a shift wipes out a pass, and its opposite doesn't bring that back" {
  set_time_limit(120s)
  tab = open_game()
  carve_first_order(tab)
  drop_at_once(tab)
  for button in ["Shallower", "Deeper"] { tab.click(button) }

  expect not tab.is_visible("Served!")
  tab.reload()
  expect standing(tab) == carved_tea and score(tab) == "3 / 30"
}

test "the newest slice is picked, until another is, or the number of slices changes" {
  set_time_limit(120s)
  tab = open_game()
  for x in [-90.0, -70.0] { swipe(tab, x, 90.0, x, -90.0) }

  expect picked(tab) == "2" and tab.is_disabled("Slice 3")
  for target in ["Drop it in", "Slice 1", "Skip ahead", css(".tub-mild"), "Hint", "Deeper"] {
    tab.click(target)
  }

  swipe(tab, 28.0, 90.0, 28.0, -90.0)
  expect picked(tab) == "1"
  swipe(tab, -50.0, 90.0, -50.0, -90.0)
  expect picked(tab) == "3"
  for target in ["Slice 1", "Fresh block"] { tab.click(target) }

  expect picked(tab) == ""
  for newest in ["3", "2"] {
    tab.click("Undo")
    expect picked(tab) == newest
    tab.click("Slice 1")
  }

  for title in ["The picnic", "Afternoon tea"] { open_order(tab, title) }

  expect picked(tab) == "2"
}

// This line passes within a millimeter of the stem.
test "a refused shift says why, and leaves the save, a drop and its pass as they were" {
  set_time_limit(120s)
  reason = "That shift can't be made, because slice 1 would touch the cherry or its stem."
  tab = open_game()
  swipe(tab, 15.0, 90.0, 125.0, -50.0)
  tab.click("Drop it in")
  tab.click("Deeper")
  expect advice(tab) == reason and tab.count(css(".advice.refused")) == 1
  tab.click("Skip ahead")
  expect advice(tab).starts_with("Lovely!")
  before = (standing(tab), tab.stored(:local, "carving/tea"))
  tab.click("Deeper")
  expect advice(tab) == reason and tab.is_visible("Served!")
  expect (standing(tab), tab.stored(:local, "carving/tea")) == before
  tab.click("Shallower")
  expect advice(tab) == "That looks promising. Drop it in!"
}

// The stone reaches from x = -79 to x = -45.
test "a refusal names a stone, or the later slice that would be left with no ice" {
  set_time_limit(120s)
  tab = open_game()
  open_order(tab, "Whisky tasting")
  for x in [-81.0, -80.0] { swipe(tab, x, 90.0, x, -90.0) }

  tab.click("Deeper")
  expect advice(tab) == "That shift can't be made, because slice 2 would hit the stone."
  tab.click("Slice 1")
  expect tab.count(css(".advice.refused")) == 0
  tab.click("Deeper")
  expect advice(tab) == "That shift can't be made, because slice 2 would have no ice to take."
  tab.reload()
  expect standing(tab) == "1 cut left, 90% left, ordered"
}

// The second slice takes off all of the face that the first left.
test "the picked slice's line is drawn across the ring, and moves with the ice's edge" {
  set_time_limit(120s)
  tab = open_game()
  for x in [-90.0, -70.0] { swipe(tab, x, 20.0, x, -20.0) }

  wait(2s)
  expect has_line(tab, -70.0, 60.0) and has_line(tab, -70.0, -100.0)
  expect not has_line(tab, -90.0, 60.0) and is_ice(color(tab, -67.0, -50.0))
  press(tab, "Deeper", 6)
  expect has_line(tab, -64.0, 60.0) and not has_line(tab, -70.0, 60.0)
  expect not is_ice(color(tab, -67.0, -50.0))
  tab.click("Slice 1")
  expect has_line(tab, -90.0, 60.0) and not has_line(tab, -64.0, 60.0)
}

test "a draft shows the line while it's carved, and not while it's designed" {
  set_time_limit(120s)
  tab = open_game()
  new_order_to_carve(tab)
  swipe(tab, -70.0, 90.0, -70.0, -90.0)
  expect has_line(tab, -70.0, -100.0)
  tab.click("Design")
  expect not has_line(tab, -70.0, -100.0)
}

// The shifts leave 168 of the block's 210 mm.
test "the keys pick and shift, and a shift puts down a blade that's being aimed" {
  set_time_limit(120s)
  tab = open_game()
  for key in ["p", "i"] { tab.press(key) }

  expect advice(tab) == "There's nothing to shift until you take a slice."
  for x in [-85.0, 85.0] { swipe(tab, x, 90.0, x, -90.0) }

  for key in ["p", "left", "i", "i", "i", "p", "o"] { tab.press(key) }

  expect picked(tab) == "2" and standing(tab) == "1 cut left, 80% left, ordered"
  expect has_line(tab, 86.0, -100.0)

  // With no blade in hand, Enter presses the button.
  tab.press_in("Slice 1", "enter")
  tab.press_in("Shallower", "enter")
  expect has_line(tab, -83.0, -100.0) and cuts(tab) == "1 cut left"
}
