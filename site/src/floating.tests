// Compares the game with the model in model.tests, on lopsided carvings of every order's block.
import random
import ./carving { Carving }
import ./hull { Hull }
import ./model { Model }
import ./orders { orders }
import ./polygon { measure }
import ./showing { all_showings }
import ./slice { Slice }
import ./survey { Survey }
import ./tub { Tub }

// Each has from one to four slices, which are drawn either way round.
fn lopsided(order_number: Int, count: Int) -> List<(Carving, Model)> {
  block = orders[order_number].block
  var rng = random.new(u64(order_number)), pairs = List<(Carving, Model)>()
  for number in 0..count {
    var carving = Carving(copy block, 1 + number % 4), strokes = List<Slice>()
    for _ in 0..100 {
      line = Slice.at(rng.below(360), rng.below(180) - 60)
      stroke = if rng.below(2) == 0 { line } else { line.reversed() }
      carving.cut(stroke) catch _ { continue }
      strokes.push(stroke)
    }

    expect carving.cuts_left == 0
    pairs.push((carving, Model(block, strokes)))
  }

  pairs
}

test "a lopsided carving has the model's share of ice, weight and center of mass" {
  for (carving, model) in lopsided(each(0..10), 100) {
    percent = 100.0 * model.area / Model(carving.block, []).area
    expect F64(carving.percent_kept()).is_near(percent, 0.500001)
    for tub in Tub.all {
      hull = Hull(carving, tub)
      expect hull.weight.is_near(model.weight, 1e-5) and hull.can_float() != model.sinks(tub)
      expect hull.center.x.is_near(model.center.x, 1e-6)
      expect hull.center.y.is_near(model.center.y, 1e-6)
    }
  }
}

test "the piece that a slice takes off is all that the carving loses" {
  for (carving, model) in lopsided(each(0..10), 100) {
    var before = copy carving
    before.undo()
    stroke = carving.slices[before.slices.size]
    lost = Model(before.block, before.slices).area - model.area
    for drawn in [stroke, stroke.reversed()] {
      expect measure(before.offcut(drawn)).area.is_near(lost, 1e-5)
    }
  }
}

test "each of its stable angles has the model's depth, lean and clearance" {
  set_time_limit(120s)
  var seen = 0
  for (carving, model) in lopsided(each(0..10), 12) {
    for tub in Tub.all {
      for showing in all_showings(carving.block.cherry, Survey(Hull(carving, tub))) {
        floating = model.held_at(tub, showing.rest.pose.angle)
        expect showing.rest.pose.height.is_near(floating.height, 1e-5)
        expect showing.clearance.is_near(floating.clearance, 1e-5)
        expect F64(showing.lean).is_near(floating.lean, 0.500001)
        seen += 1
      }
    }
  }

  expect seen >= 48
}
