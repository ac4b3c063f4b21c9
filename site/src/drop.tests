import random
import ./block { Block, Cherry, regular }
import ./carving { Carving }
import ./hull { Hull }
import ./orders { orders }
import ./samples { ballasted, carved, slab, whittled }
import ./slice { Point, Slice }
import ./tub { Tub }
import ./vector { wrapped }

fn movements(drop: Drop) -> List<Movement> {
  var seen = List<Movement>()
  for frame in drop.frames {
    if seen.last() != frame.movement { seen.push(frame.movement) }
  }

  seen
}

test "a slab that lands flat is nudged both ways, and stays" {
  drop = Drop(Survey(Hull(slab(200.0, 100.0), :salty)))
  expect movements(drop) == [:rolling, :pushed(5.0), :returning, :pushed(-5.0), :returning]
  expect drop.outcome is :rests(rest) and rest.pose.angle.abs() < 0.01
}

test "a slab that lands balanced on its end is toppled by the nudge" {
  drop = Drop(Survey(Hull(slab(100.0, 130.0), :salty)))
  expect movements(drop)[..3] == [:rolling, :pushed(5.0), :toppling]
  expect drop.outcome is :rests(rest) and rest.pose.angle.is_near(90.0, 0.01)
}

// A block with many sides has a row of shallow dips, and nudges hand it from one to the next.
test "a drop may rest after three topples, and is given up at the fourth" {
  (sides, x, y, topples) = each((24, 0, 20, 2), (20, 10, 20, 3), (20, 10, 10, 4))
  block = Block { corners: regular(sides, 120.0, 0.0), cherry: Cherry(Point(x, y), 0.0) }
  drop = Drop(Survey(Hull(Carving(block, 0), :salty)))
  expect movements(drop).count(movement => movement == :toppling) == topples
  expect (drop.outcome is :rests(_)) == (topples < 4)
}

test "a block that lingers near a crest rolls off it by itself, before any nudge" {
  drop = Drop(Survey(Hull(carved(9, [(231, 66)]), :salty)))
  expect drop.outcome is :rests(rest) and rest.pose.angle.is_near(-65.56, 0.01)
  expect not movements(drop).has(:toppling)
}

// The dip is at 62.3°, and its crest is at 61°.
test "a block that stops in a narrow dip is nudged out of it" {
  drop = Drop(Survey(Hull(carved(9, [(321, -33), (80, -36)]), :bitter)))
  expect movements(drop).has(:toppling)
  expect drop.outcome is :rests(rest) and rest.pose.angle.is_near(28.08, 0.01)
}

// It takes minutes to cross a nearly level shoulder at -19°. The model has its dip at -29.25°.
test "a block that creeps toward its angle gets there" {
  var carving = carved(4, [])
  carving.cut(Slice(70, -116, 123, 57))
  drop = Drop(Survey(Hull(carving, :bitter)))
  expect drop.outcome is :rests(rest) and rest.pose.angle.is_near(-29.25, 0.25)
}

expect Drop(Survey(Hull(ballasted(100.0), :mild))).outcome == :sank

test "any drop is smooth, and doesn't keep the player long" (
  strokes: List<(i8, i8, i8, i8)>,
  tub: Tub,
) {
  set_time_limit(120s)
  frames = Drop(Survey(Hull(whittled(strokes), tub))).frames
  expect frames.size < 20 * frames_a_second
  for i in 1..frames.size {
    expect wrapped(frames[i].pose.angle - frames[i - 1].pose.angle).abs() < 8.0
    expect (frames[i].pose.height - frames[i - 1].pose.height).abs() < 10.0
  }
}

// A block that stopped at an angle which the survey had missed would be called restless.
test "two thousand drops of random carvings all sink, or rest at an angle on the ring" {
  set_time_limit(120s)
  var rng = random.new(1), restless = 0
  for order in orders {
    for _ in 0..50 {
      var carving = Carving(copy order.block, order.cuts)
      for _ in 0..10 {
        carving.cut(Slice.at(rng.below(360), rng.below(180) - 60)) catch _ { continue }
      }

      for tub in Tub.all {
        if Drop(Survey(Hull(carving, tub))).outcome == :restless { restless += 1 }
      }
    }
  }

  expect restless == 0
}
