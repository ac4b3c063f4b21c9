import random
import ./samples { tea_design }
import ./slice { Coordinate }

fn stone(x: Coordinate, y: Coordinate, radius: InsetRadius) -> Inset {
  Inset { material: :stone, center: Point(x, y), radius }
}

test "each of the caterer's orders copies to a sound design, with the very same block" {
  order = orders[each(0..10)]
  design = Design(order)
  expect design.flaw() is none and design.block() == order.block and design.outline == order.id
  expect (design.tubs, design.cuts, design.percent_to_keep)
    == (order.tubs, order.cuts, order.percent_to_keep)
}

expect [-180, 181, 360, -25, Int.max_value()].map(direction) == [180, -179, 0, -25, 7]

test "a stone may come within a millimeter of the edge or the cherry, but not touch either" {
  expect Design { ..tea_design, insets: [stone(-85, 0, 20)] }.flaw() == :outside(:inset(:stone))
  expect Design { ..tea_design, insets: [stone(28, 8, 20)] }.flaw()
    == :touching(:inset(:stone), :cherry)
  expect Design { ..tea_design, insets: [stone(-84, 0, 20), stone(28, 7, 20)] }.flaw() is none
}

test "the stem's thickness counts, at its tip and along its side" {
  upright = Design { ..tea_design, stem: 0 }
  expect Design { ..upright, cherry: Point(0, 46) }.flaw() == :outside(:stem)
  expect Design { ..upright, cherry: Point(0, 45) }.flaw() is none
  for (x, y, is_clear) in [(12, 19, false), (13, 19, true), (0, 34, false), (0, 35, true)] {
    cork = Inset { material: :cork, center: Point(x, y), radius: 10 }
    flaw = Design { ..upright, cherry: Point(0, 0), insets: [cork] }.flaw()
    expect flaw == if is_clear { none } else { some(Flaw.touching(:inset(:cork), :stem)) }
  }
}

// The wedge's top is at y = 66, and its slanting sides are 20 mm from (0, -92).
test "a touch is seen on an outline whose corners aren't whole numbers" {
  (y, is_clear) = each((46, false), (45, true), (-92, false), (-91, true))
  expect (Design { ..Design(orders[1]), insets: [stone(0, y, 20)] }.flaw() is none) == is_clear
}

test "no real gap to an edge is as small as a hairline, and no rounding is as large" {
  corners = orders[each(0..10)].block.corners
  for i, corner in corners {
    edge = corners[(i + 1) % corners.size] - corner
    for x in -132..=132 {
      for y in -132..=132 {
        depth = edge.cross(Point(x, y).vector() - corner) / edge.length()
        if 1.0 < depth < 26.0 { expect not (1e-11 < (depth - depth.round()).abs() < 1e-7) }
      }
    }
  }
}

test "a design has a known outline, each of its tubs once, and at most three things in all" {
  insets: List<Inset> = [stone(-80, 0, 10), stone(-59, 0, 10), stone(-38, 0, 10)]
  expect Design { ..tea_design, insets, tubs: Tub.all }.flaw() is none
  expect Design { ..tea_design, insets: insets + [stone(0, -40, 10)] }.flaw() == :too_many_insets
  expect Design { ..tea_design, outline: "retired" }.flaw() == :unknown_outline
  expect Design { ..tea_design, tubs: [] }.flaw() == :bad_tubs
  expect Design { ..tea_design, tubs: [:mild, :mild] }.flaw() == :bad_tubs
}

test "designs are the same whichever stone came first, but not if one is missing" {
  (one, other) = (stone(-80, 0, 10), stone(0, -40, 12))
  both = Design { ..tea_design, insets: [one, other] }
  fewer = Design { ..both, insets: [one] }
  expect both.is_same(Design { ..both, insets: [other, one] })
  expect not both.is_same(fewer) and not fewer.is_same(both)
  expect not both.is_same(Design { ..both, cuts: 2 })
}

// The model sees each thing as circles, of which the stem has a row, and returns the least gap.
fn least_gap(block: Block) -> F64 {
  (base, tip) = (block.cherry.center.vector(), block.cherry.tip.vector())
  var circles = List.filled_by(201, i => (-1, base + (tip - base) * (F64(i) / 200.0), 2.0))
  circles.push((-1, base, 10.0))
  for i, it in block.trinkets {
    circles.push((i, it.disc.center.vector(), F64(it.disc.radius)))
  }

  var least = 1000.0
  for (owner, center, radius) in circles {
    for i, corner in block.corners {
      inward = (block.corners[(i + 1) % block.corners.size] - corner).turned(90.0)
      least = min(least, (center - corner).dot(inward) / inward.length() - radius)
    }

    for (other_owner, other, other_radius) in circles[202..] {
      if other_owner != owner {
        least = min(least, (center - other).length() - radius - other_radius)
      }
    }
  }

  least
}

test "a design is sound just when a plain model finds a gap all round everything" {
  var rng = random.new(each(0..10)), sound = 0
  for _ in 0..300 {
    (x, y) = (rng.below(161) - 80, rng.below(161) - 80)
    design = Design {
      ..Design(orders[rng.below(10)]),
      cherry: Point(x, y),
      stem: direction(rng.below(360)),
      insets: List.filled_by(rng.below(4), _ => {
        stone(x / 2 + rng.below(121) - 60, y / 2 + rng.below(121) - 60, 10 + rng.below(16))
      }),
    }

    expect (design.flaw() is none) == (least_gap(design.block()) > 0.0005)
    if design.flaw() is none { sound += 1 }
  }

  expect 50 < sound < 250
}
