import ./block { Block, Cherry }
import ./orders { orders }
import ./samples { worked }
import ./slice { Point }

test "every order can earn three stars, and none passes uncut" {
  order = orders[each(0..10)]
  expect worked(order, order.solution, order.tubs).stars() == 3
  expect worked(order, [], order.tubs).stars() == 0
}

expect orders.size == 10 and Set.of(orders.map(order => order.id)).size == 10

test "everything starts well inside its block" {
  block = orders[each(0..10)].block
  discs = block.trinkets.map(it => it.disc) + [block.cherry.fruit(), block.cherry.stem_end()]
  for i, corner in block.corners {
    edge = block.corners[(i + 1) % block.corners.size] - corner
    for disc in discs {
      expect edge.cross(disc.center.vector() - corner) / edge.length() > F64(disc.radius) + 1.0
    }
  }
}

test "an order for two tubs needs a pass in each, with no slice between them" {
  var job = worked(orders[6], orders[6].solution, [:salty, :salty, :bitter])
  expect job.stars() == 0 and job.next_tub() == :fierce
  job.cut(Slice.at(270, 118))
  job.judge(:fierce)
  expect job.stars() == 0 and job.next_tub() == :salty
  job.judge(:salty)
  expect job.stars() > 0
}

test "a crooked stem and a wasteful slice each cost a star" {
  (slices, stars) =
    each(([Slice.at(308, 82), Slice.at(180, 69)], 2), ([Slice.at(308, 76), Slice.at(180, 55)], 1))
  expect worked(orders[0], slices, [:fierce]).stars() == stars
}

fn leans(job: Job) -> List<(Tub, Int)> { job.passes.map(pass => (pass.tub, pass.showing.lean)) }

test "each tub keeps the lean of its own landing, through a failed drop and a repeated one" {
  job = worked(orders[4], orders[4].solution, [:bitter, :mild, :fierce, :bitter])
  expect leans(job) == [(:bitter, 2), (:fierce, -7)]
  expect job.carving == worked(orders[4], orders[4].solution, []).carving
}

// The leans are 3.4° and 3.7°. In a mirror, the first order's stem leans left.
test "a stem at 3° earns its star and one at 4° doesn't, on either side" {
  (x, lean, stars) = each((20, 3, 3), (21, 4, 2))
  side = each(1, -1)
  cherry = Cherry(Point(28 * side, 38), -25.0 * F64(side))
  order = Order { ..orders[0], block: Block { ..orders[0].block, cherry } }
  job = worked(order, [Slice(x * side, 90, (x + 110) * side, -50)], [:fierce])
  expect leans(job) == [(:fierce, -lean * side)] and job.stars() == stars
}

// Of 210 × 140, the first slice takes a triangle of 74.29 × 94.55. The second takes a strip that's
// 4, 4.5 or 5 mm thick in the middle, which leaves 85.2%, 84.8% or 84.48%. The order asks for 85%.
test "exactly the percent to keep earns its star, as it's shown, and one less doesn't" {
  (left, right, percent, stars) = each((-66, -66, 85, 3), (-66, -65, 85, 3), (-65, -65, 84, 2))
  job = worked(orders[0], [Slice(15, 90, 125, -50), Slice(-900, left, 900, right)], [:fierce])
  expect job.carving.percent_kept() == percent and job.stars() == stars
}

test "a crooked pass in a practice tub costs nothing, before the ordered drop or after it" {
  job = worked(orders[4], orders[4].solution, each([Tub.fierce, :bitter], [Tub.bitter, :fierce]))
  expect leans(job).has((:fierce, -7)) and job.stars() == 3
}

test "a plumb pass in a practice tub earns nothing, and doesn't make up for a crooked one" {
  var job = worked(orders[0], [Slice(21, 90, 131, -50)], [:bitter])
  expect job.stars() == 0
  job.judge(:fierce)
  expect leans(job) == [(:bitter, -3), (:fierce, -4)] and job.stars() == 2
}

test "a crooked pass in just one of the ordered tubs costs the star, whichever that is" {
  (x, salty, fierce) = each((120, -3, -4), (115, -4, -1))
  tubs = each([Tub.salty, :fierce], [Tub.fierce, :salty])
  job = worked(orders[6], [Slice.at(6, 92), Slice.at(113, 92), Slice(x, -90, x, 90)], tubs)
  expect leans(job).has((:salty, salty)) and leans(job).has((:fierce, fierce))
  expect job.is_generous() and job.stars() == 2
}

test "a carving that's slow to come back from a nudge still serves its order" {
  job = worked(orders[9], [Slice.at(11, 92), Slice.at(235, 71)], orders[9].tubs)
  expect job.passes.map(pass => pass.tub) == [:salty, :bitter, :fierce]
}

test "a block passes even if it took a nudge to topple it to that angle" {
  job = worked(orders[8], [Slice(-57, -126, 129, -52)], [:salty])
  expect job.has_passed(:salty)
  expect Drop(Survey(Hull(job.carving, :salty))).frames.any(frame => frame.movement == :toppling)
}

test "a block that's toppled twice passes where it ends, for no stars in a practice tub" {
  job = worked(orders[8], [Slice.at(204, 96)], [:salty])
  frames = Drop(Survey(Hull(job.carving, :salty))).frames
  var topples = 0
  for i in 1..frames.size {
    if frames[i].movement == :toppling and frames[i - 1].movement != :toppling { topples += 1 }
  }

  expect topples == 2 and leans(job) == [(:salty, 6)] and job.stars() == 0
  expect job.passes[0].showing.describe_fruit() == "9 mm clear"
}

test "a shift wipes out the passes, and a refused one leaves them" {
  var job = worked(orders[0], [Slice(17, 90, 127, -50)], [:fierce])
  expect job.shift(1, :deeper) fails _
  expect job.stars() == 3
  job.shift(0, :shallower)
  expect job.passes.is_empty() and job.carving.slices == [Slice(128, -50, 18, 90)]
}
