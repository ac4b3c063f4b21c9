// What Help says.
import test_tabs { css }
import ./steps { open_game }

with test_tabs

test "the help explains designing, finishing and sharing" {
  tab = open_game()
  tab.click("Help")
  expect tab.texts(css(".help > h3"))
    == ["Designing an order", "Finishing it", "Sending it to a friend"]
}

test "the help explains shifting, and lists its keys" {
  tab = open_game()
  tab.click("Help")
  expect tab.has_text(css(".help"), "Deeper takes more ice, and Shallower gives some back.")
  expect tab.is_visible("Pick the next slice") and tab.is_visible("Shift it out, shallower")
}

// A window of 1280 × 800 is 640 × 400 to someone who zooms to 200%.
test "the help lists the keys in a narrow window" {
  tab = open_game()
  tab.resize(640, 400)
  tab.click("Help")
  expect tab.is_visible("Pick up the blade, or swing it left")
}
