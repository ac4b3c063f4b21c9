// Compares the game with the model in model.tests, on lopsided carvings of every order's block.
import random
import ./carving { Carving }
import ./hull { Hull }
import ./model { Dip, Fate, Model, grain }
import ./orders { orders }
import ./polygon { measure }
import ./showing { all_showings }
import ./slice { Slice }
import ./survey { Survey }
import ./tub { Tub }

// Each has from one to four slices, which are drawn either way round.
fn lopsided(order_number: Int, count: Int) -> List<(Carving, Model)> {
  block = orders[order_number].block
  var rng = random.new(u64(order_number)), pairs = List<(Carving, Model)>()
  for number in 0..count {
    var carving = Carving(copy block, 1 + number % 4), strokes = List<Slice>()
    for _ in 0..100 {
      line = Slice.at(rng.below(360), rng.below(180) - 60)
      stroke = if rng.below(2) == 0 { line } else { line.reversed() }
      carving.cut(stroke) catch _ { continue }
      strokes.push(stroke)
    }

    expect carving.cuts_left == 0
    pairs.push((carving, Model(block, strokes)))
  }

  pairs
}

test "a lopsided carving has the model's share of ice, weight and center of mass" {
  for (carving, model) in lopsided(each(0..10), 100) {
    percent = 100.0 * model.area / Model(carving.block, []).area
    expect F64(carving.percent_kept()).is_near(percent, 0.500001)
    for tub in Tub.all {
      hull = Hull(carving, tub)
      expect hull.weight.is_near(model.weight, 1e-5) and hull.can_float() != model.sinks(tub)
      expect hull.center.x.is_near(model.center.x, 1e-6)
      expect hull.center.y.is_near(model.center.y, 1e-6)
    }
  }
}

test "the piece that a slice takes off is all that the carving loses" {
  for (carving, model) in lopsided(each(0..10), 100) {
    var before = copy carving
    before.undo()
    stroke = carving.slices[before.slices.size]
    lost = Model(before.block, before.slices).area - model.area
    for drawn in [stroke, stroke.reversed()] {
      expect measure(before.offcut(drawn)).area.is_near(lost, 1e-5)
    }
  }
}

test "each of its stable angles has the model's depth, lean and clearance" {
  set_time_limit(120s)
  var seen = 0
  for (carving, model) in lopsided(each(0..10), 12) {
    for tub in Tub.all {
      for showing in all_showings(carving.block.cherry, Survey(Hull(carving, tub))) {
        floating = model.held_at(tub, showing.rest.pose.angle)
        expect showing.rest.pose.height.is_near(floating.height, 1e-5)
        expect showing.clearance.is_near(floating.clearance, 1e-5)
        expect F64(showing.lean).is_near(floating.lean, 0.500001)
        seen += 1
      }
    }
  }

  expect seen >= 48
}

fn is_within_a_grain(one: F64, other: F64) -> Bool {
  ((one - other + 180.0).floor_mod(360.0) - 180.0).abs() <= grain
}

fn to_nearer_crest(dip: Dip) -> F64 { min(dip.angle - dip.from, dip.to - dip.angle) }

// Returns the model's dips, once the ring has been checked against them.
fn check_ring(carving: Carving, model: Model, tub: Tub) -> List<Dip> {
  survey = Survey(Hull(carving, tub))
  ring = all_showings(carving.block.cherry, survey).map(it => it.rest)
  dips = model.dips(tub)
  for dip in dips {
    // A drop can stop in any dip, so even those that don't count have to be found.
    expect survey.balances.any(it => it.is_dip and is_within_a_grain(it.pose.angle, dip.angle))
    bubbles = ring.count(rest => is_within_a_grain(rest.pose.angle, dip.angle))
    match dip.fate {
      :returns => expect bubbles == 1
      :topples => expect bubbles == 0
      :unclear => expect bubbles <= 1
    }
  }

  for rest in ring {
    dip = dips.first_where(it => is_within_a_grain(rest.pose.angle, it.angle))
      else panic("the ring has an angle that isn't a dip")
    expect is_within_a_grain(rest.from, dip.from) and is_within_a_grain(rest.to, dip.to)
  }

  dips
}

test "the ring has each of the model's stable angles once, and no other" {
  set_time_limit(120s)
  var dips = List<Dip>()
  for (carving, model) in lopsided(each(0..10), 25) {
    for tub in Tub.all { dips.append(check_ring(carving, model, tub)) }
  }

  // The model has to decide nearly every dip, or it would show little.
  expect dips.size >= 150 and dips.count(dip => dip.fate == :unclear) <= dips.size / 40
}

test "so does the ring of each order at every step of the chef's carving, from the uncut block" {
  set_time_limit(120s)
  order = orders[each(0..10)]
  var carving = Carving(copy order.block, order.cuts)
  for taken in 0..=order.solution.size {
    if taken > 0 { carving.cut(order.solution[taken - 1]) }
    model = Model(order.block, order.solution[..taken])
    for tub in Tub.all { expect not check_ring(carving, model, tub).is_empty() }
  }
}

// A hexagon that's only shaved floats almost as well at any angle, so it has plenty of ripples.
test "so does the ring of a nearly round carving, however narrow its dips" {
  set_time_limit(120s)
  var rng = random.new(1), ripples = 0
  for _ in 0..400 {
    var carving = Carving(copy orders[6].block, 3)
    for _ in 0..20 {
      carving.cut(Slice.at(rng.below(360), 104 + rng.below(16))) catch _ { continue }
    }

    dips = check_ring(carving, Model(carving.block, carving.slices), :bitter)
    ripples += dips.count(dip => to_nearer_crest(dip) <= 2.0)
  }

  expect ripples >= 10
}

test "a narrow ripple is found, but isn't a stable angle" {
  (carving, model) = lopsided(6, 6)[5]
  ripple = Dip { angle: 161.0, from: 110.0, to: 162.25, fate: :topples }
  expect check_ring(carving, model, :salty).has(ripple)
}

test "a dip counts if its nearer crest is a little beyond a nudge, and not if it's a little short" {
  (order_number, stroke, tub, width, fate) = each(
    (9, Slice(996, 125, -1003, 55), Tub.salty, 4.75, Fate.topples),
    (3, Slice(-1001, 71, 974, -241), Tub.fierce, 4.25, Fate.topples),
    (8, Slice(824, 573, -908, -427), Tub.salty, 6.0, Fate.returns),
  )
  var carving = Carving(copy orders[order_number].block, 1)
  carving.cut(stroke)
  dips = check_ring(carving, Model(carving.block, [stroke]), tub)
  expect dips.any(dip => to_nearer_crest(dip) == width and dip.fate == fate)
}

// Its drop creeps over a nearly level shoulder at -19°, where it looks as if it has stopped.
test "a carving that creeps isn't lingering at an angle that the ring lacks" {
  stroke = Slice(70, -116, 123, 57)
  var carving = Carving(copy orders[4].block, 1)
  carving.cut(stroke)
  dips = check_ring(carving, Model(carving.block, [stroke]), :bitter)
  expect dips.map(dip => dip.angle) == [82.75, 330.75]
}
