// The beads that are drawn for an order's other tubs. Their layout is tested in ../beads.tests.
import test_tabs { BrowserTab, css }
import ../beads { lay_out }
import ../camera { Camera, carving_focus }
import ../carving { Carving }
import ../design { Design }
import ../orders { orders }
import ../samples { carved, showings_in }
import ../slice { Slice }
import ../tub { Tub }
import ../vector { toward }
import ./steps {
  color, cuts, fill_in, is_green, is_unlit, new_order, open_game, open_order, pixel, swipe,
}

with test_tabs

// The hexagon has a bead at the top, which on a large canvas reaches only 5 mm to either side.
test "a phone draws larger beads" {
  tab = open_game()
  open_order(tab, "The twins' party")
  expect not is_unlit(color(tab, 7.5, 176.0))
  tab.resize(360, 640)
  expect is_unlit(color(tab, 7.5, 176.0))
}

// Checks that the canvas has each bead's color all round its rim. They're listed as in "F right".
fn painted_beads(tab: BrowserTab, carving: Carving, tubs: [Tub]) -> List<Text> {
  box = tab.bounding_box(css("canvas"))
  camera = Camera { focus: carving_focus, width: box.width, height: box.height }
  var seen = List<Text>()
  for bead in lay_out(showings_in(carving, tubs), camera) {
    center = toward(bead.bearing) * bead.distance
    for side in [0.0, 90.0, 180.0, 270.0] {
      (edge, rim) =
        (center + toward(side) * bead.radius, center + toward(side) * bead.radius * 0.75)
      (left, top) = pixel(tab, edge.x, edge.y)
      expect 0.0 <= left <= box.width and 0.0 <= top <= box.height
      tint = color(tab, rim.x, rim.y)
      expect is_green(tint) == bead.showing.passes()
      expect is_unlit(tint) != bead.showing.is_upright()
    }

    name = "{bead.tub.label.first_bytes(1)} {if center.x > 0.0 { "right" } else { "left" }}"
    seen.push(if bead.showing.passes() { "green {name}" } else { name })
  }

  seen.sorted()
}

test "a tall window shows the beads of three tubs, over a practice tub" {
  set_time_limit(120s)
  tab = open_game()
  tab.resize(960, 1000)
  open_order(tab, "The wedding")
  swipe(tab, 20.0, 100.0, 20.0, -100.0)
  tab.click(css(".tub-mild"))
  var carving = carved(9, [])
  carving.cut(Slice(20, 100, 20, -100))
  expect painted_beads(tab, carving, [:salty, :bitter, :fierce])
    == ["B left", "B right", "F left", "F right", "S left", "S right"]
}

test "a tablet shows the one green bead of an order for four tubs" {
  set_time_limit(120s)
  tab = open_game()
  tab.resize(1024, 1366)
  open_order(tab, "Fencers' dinner")
  new_order(tab)
  fill_in(tab, [("Stem, ° right", 90)])
  for target in ["Mild", "Salty", "Fierce", "Carve", css(".tub-bitter")] { tab.click(target) }

  swipe(tab, -20.0, 100.0, -20.0, -100.0)
  expect cuts(tab) == "0 cuts left"
  var carving = Carving(Design { ..Design(orders[7]), stem: 90 }.block(), 1)
  carving.cut(Slice(-20, 100, -20, -100))
  expect painted_beads(tab, carving, [:mild, :salty, :fierce])
    == ["F left", "M left", "M right", "S left", "S right", "green F right"]
}
