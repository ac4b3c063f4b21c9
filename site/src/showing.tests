import ./hull { Pose }
import ./samples { slab }
import ./slice { Point }

// The bottom of the fruit is 35 mm below the top of the slab, which stands 23.4 mm out of the salty
// tub and 40.7 mm out of the fierce one.
test "more salt lifts the cherry clear" {
  carving = slab(200.0, 100.0, rise: 25)
  salty = all_showings(carving.block.cherry, Survey(Hull(carving, :salty)))
  fierce = all_showings(carving.block.cherry, Survey(Hull(carving, :fierce)))
  expect salty.map(it => it.describe_stem()) == ["straight up", "straight down"]
  expect salty.map(it => it.describe_fruit()) == ["12 mm too low", "62 mm too low"]
  expect fierce.map(it => it.describe_fruit()) == ["6 mm clear", "44 mm too low"]
  expect not salty[0].passes() and fierce[0].passes() and not fierce[1].passes()
}

test "the stem's lean adds to the block's, and ten degrees is the most that passes" {
  (angle, words, passes) = each(
    (34.0, "11° right", false),
    (35.0, "10° right", true),
    (55.0, "10° left", true),
    (56.0, "11° left", false),
  )
  cherry = Cherry { center: Point(0, 0), tip: Point(15, 15) }
  rest = Rest { balance: 0, pose: Pose { angle, height: 20.0 }, from: 0.0, to: 90.0 }
  showing = Showing(cherry, Hull(slab(200.0, 100.0), :salty), rest)
  expect showing.describe_stem() == words and showing.passes() == passes
}
