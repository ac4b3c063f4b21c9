// Designing a draft, by its fields and by dragging.
import test_tabs { BrowserTab, css }
import ./steps {
  advice, aim, angles, carve_new_order, chosen_tub, color, cuts, drop_at_once, enter, fill_in,
  is_cherry, is_ice, new_order, open_game, order_title, passed_tea, standing, swipe,
}

with test_tabs

const outside = "has to be wholly inside the ice, clear of its edge."

fn figures(tab: BrowserTab, fields: [Str]) -> Text { fields.map(it => tab.value(it)).join(" ") }
fn objections(tab: BrowserTab) -> List<Text> { tab.texts(css(".objection")) }

test "a stone that would touch the edge or the cherry is refused, and stays where it was" {
  set_time_limit(120s)
  tab = open_game()
  new_order(tab)
  expect figures(tab, ["Cherry x", "Cherry y", "Stem, ° right", "Cuts", "Ice to keep, %"])
    == "28 38 24 3 85"
  tab.click("Add a stone")
  fill_in(tab, [("Radius 1", 20), ("Stone 1 x", -85)])
  expect objections(tab) == ["The stone {outside}"] and advice(tab) == "The stone {outside}"
  expect figures(tab, ["Stone 1 x", "Stone 1 y", "Radius 1"]) == "0 0 20"
  fill_in(tab, [("Stone 1 x", -84)])
  expect objections(tab).is_empty() and not is_ice(color(tab, -84.0, 0.0))
  fill_in(tab, [("Stone 1 x", 28), ("Stone 1 y", 8)])
  expect objections(tab) == ["The stone would touch the cherry."] and tab.value("Stone 1 y") == "0"
  fill_in(tab, [("Stone 1 y", 7)])
  tab.reload()
  expect figures(tab, ["Stone 1 x", "Stone 1 y", "Radius 1"]) == "28 7 20"
  tab.click("Remove Stone 1")
  expect is_ice(color(tab, 28.0, 7.0))
}

test "the stem may touch neither the edge nor a cork, and the ring follows the figures" {
  set_time_limit(120s)
  tab = open_game()
  new_order(tab)
  fill_in(tab, [("Stem, ° right", 0), ("Cherry x", 0), ("Cherry y", 46)])
  expect objections(tab) == ["The stem {outside}"] and tab.value("Cherry y") == "38"
  fill_in(tab, [("Cherry y", 45)])
  expect angles(tab)[..2] == ["Stem straight up", "Cherry 22 mm clear"]
  expect is_cherry(color(tab, 0.0, 45.0))
  fill_in(tab, [("Cherry y", 0)])
  tab.click("Add a cork")
  fill_in(tab, [("Cork 1 x", 13), ("Cork 1 y", 19)])
  expect objections(tab).is_empty()
  fill_in(tab, [("Cork 1 x", 12)])
  expect objections(tab) == ["The cork would touch the stem."]
  expect figures(tab, ["Cork 1 x", "Cork 1 y", "Radius 1"]) == "13 19 10"
}

test "each kind of field goes back to what it was when its change is refused" {
  set_time_limit(120s)
  tab = open_game()
  new_order(tab)
  for typed in ["2.5", ""] {
    enter(tab, "Cuts", typed)
    expect objections(tab) == ["That has to be a whole number."] and tab.value("Cuts") == "3"
  }

  enter(tab, "Title", "  ")
  expect objections(tab).size == 1 and tab.value("Title") == "Afternoon tea"
  tab.type("Title", "x".repeat(41))
  for target in ["Carve", "Design"] { tab.click(target) }

  expect tab.is_visible("That change wasn't made. A title needs 1 to 40 characters, not all blank.")
  tab.click("Fierce")
  expect objections(tab) == ["An order needs at least one tub."] and tab.is_checked("Fierce")
  fill_in(tab, [("Cherry y", -40), ("Cherry x", 80)])
  tab.type("Outline", "The picnic (triangle)")
  expect objections(tab) == ["The cherry {outside}"] and tab.value("Outline") == "tea"
}

test "the outline, the tubs and the cuts are the draft's to carve with" {
  set_time_limit(120s)
  tab = open_game()
  new_order(tab)
  tab.type("Outline", "The wedding (180 × 180)")
  for tub in ["Salty", "Mild", "Fierce"] { tab.click(tub) }

  fill_in(tab, [("Cuts", 1)])
  expect is_ice(color(tab, 0.0, -86.0)) and not is_ice(color(tab, 100.0, -30.0))
  tab.click("Carve it")
  expect standing(tab) == "1 cut left, 100% left, ordered, ordered" and chosen_tub(tab) == "Mild"
}

test "designing shows the uncut block and takes no slice, and only a real change costs the carving" {
  set_time_limit(120s)
  tab = open_game()
  carve_new_order(tab)
  tab.click("Drop it in")
  tab.click("Design")
  swipe(tab, -60.0, 90.0, -60.0, -90.0)
  for key in ["ctrl+z", "d", "left", "enter"] { tab.press(key) }

  expect cuts(tab) == "2 cuts left" and tab.count(css(".scales")) == 0
  tab.click("Design")
  fill_in(tab, [("Stem, ° right", 384), ("Cuts", 5)])
  expect angles(tab)[0] == "Stem 24° right"
  tab.click("Carve")
  expect standing(tab) == passed_tea
}

test "Undo after Fresh block outlasts a new title, which it keeps, but no other change" {
  set_time_limit(120s)
  tab = open_game()
  carve_new_order(tab)
  drop_at_once(tab)
  for target in ["Fresh block", "Design"] { tab.click(target) }

  enter(tab, "Title", "Mine")
  for target in ["Carve", "Undo"] { tab.click(target) }

  expect standing(tab) == passed_tea and order_title(tab) == "Mine"
  for target in ["Fresh block", "Design"] { tab.click(target) }

  fill_in(tab, [("Cuts", 2)])
  tab.click("Carve")
  expect standing(tab) == "2 cuts left, 100% left, ordered" and tab.is_disabled("Undo")
}

test "a title is kept without leaving its field, and a refused one leaves no part of itself" {
  set_time_limit(120s)
  tab = open_game()
  new_order(tab)
  tab.type("Title", "Mine")
  tab.reload()
  expect order_title(tab) == "Mine"
  tab.type("Title", "M")
  expect order_title(tab) == "M"
  enter(tab, "Title", "")
  expect objections(tab).size == 1 and tab.value("Title") == "Mine"
  tab.reload()
  expect order_title(tab) == "Mine"
}

test "the ring follows a drag of the cherry or its stem, which is kept once it's let go" {
  set_time_limit(120s)
  tab = open_game()
  new_order(tab)
  aim(tab, 37.0, 58.0, 28.0, 100.0)
  expect angles(tab)[0] != "Stem 24° right" and tab.value("Stem, ° right") == "24"
  tab.pointer_up()
  aim(tab, 30.0, 36.0, 2.0, 43.0)
  expect angles(tab)[..2] == ["Stem straight up", "Cherry 22 mm clear"]
  expect is_cherry(color(tab, 0.0, 45.0))
  tab.pointer_up()
  tab.reload()
  expect ["Cherry x", "Cherry y", "Stem, ° right"].map(it => tab.value(it)) == ["0", "45", "0"]
}

test "a tap, a refused drag and one that's called off all leave the carving alone" {
  set_time_limit(120s)
  tab = open_game()
  carve_new_order(tab)
  tab.click("Design")
  swipe(tab, 40.0, 58.0, 40.0, 58.0)
  reason = "The cherry has to be wholly inside the ice, clear of its edge."
  aim(tab, 28.0, 38.0, 95.0, 0.0)
  expect advice(tab) == reason and is_cherry(color(tab, 28.0, 38.0))
  tab.pointer_up()
  expect advice(tab) == reason
  aim(tab, 28.0, 38.0, 0.0, 0.0)
  tab.press("escape")
  tab.pointer_up()
  expect cuts(tab) == "2 cuts left" and tab.value("Cherry x") == "28" and advice(tab) != reason
}

test "the chosen tub stays chosen, unless it was ordered and no longer is" {
  set_time_limit(120s)
  tab = open_game()
  new_order(tab)
  for target in [css(".tub-bitter"), "Salty", "Fierce"] { tab.click(target) }

  expect chosen_tub(tab) == "Bitter"
  for target in [css(".tub-salty"), "Mild"] { tab.click(target) }

  expect chosen_tub(tab) == "Salty"
  tab.click("Salty")
  expect chosen_tub(tab) == "Mild"
}

test "a drag and a refusal both outlast a press of Design or of a tub, but not one of Carve" {
  set_time_limit(120s)
  (button, x, refusals) = each(("Design", "48", 1), (css(".tub-mild"), "48", 1), ("Carve", "28", 0))
  tab = open_game()
  new_order(tab)
  aim(tab, 28.0, 38.0, 48.0, 38.0)
  tab.press_in(button, "enter")
  tab.pointer_up()
  tab.click("Design")
  expect tab.value("Cherry x") == x
  fill_in(tab, [("Cuts", 5)])
  for target in [button, "Design"] { tab.click(target) }

  expect objections(tab).size == refusals
}
