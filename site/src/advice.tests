import random
import ./block { Block, Cherry, Trinket, rectangle }
import ./carving { Carving }
import ./drop { Drop }
import ./hull { Hull }
import ./orders { Order, orders }
import ./samples { ballasted, forecast_of, slab, worked }
import ./slice { Point, Slice }
import ./survey { Survey }

test "a miss is told in a practice tub, with the hints showing, and after the last cut" {
  (job, warning) = (worked(orders[8], [], []), "It could float upright, but would end at 65° left.")
  expect coach(forecast_of(job.carving, :bitter), job, :bitter, 1)
    == "{warning} This tub is only for practice."
  expect coach(forecast_of(job.carving, :fierce), job, :fierce, 1)
    == "{warning} Try the purple hints on a fresh block."

  spent = worked(orders[4], [Slice(100, -90, 100, 90), Slice(85, -90, 84, 91)], [])
  expect coach(forecast_of(spent.carving, :bitter), spent, :bitter, 0)
    == "It could float upright, but would end at 146° left. That was your last cut, so undo one."
}

test "with no passing angle, there's no miss to tell of" {
  (job, spent) = (worked(orders[0], [], []), worked(orders[7], [Slice(-90, -90, -90, 90)], []))
  expect coach(forecast_of(job.carving, :mild), job, :mild, 0)
    == "The mild tub is only for practice. This order is for fierce brine."
  expect coach(forecast_of(spent.carving, :bitter), spent, :bitter, 0)
    == "That was your last cut. Drop it in and see, or undo a slice."
}

test "a slab that hangs upside down would stay that way" {
  block = Block { ..slab(200.0, 100.0).block, cherry: Cherry(Point(0, -25), 180.0) }
  expect foretell(forecast_of(Carving(block, 1), :fierce))
    == "It could float upright, but would end pointing straight down."
}

test "aiming tells of the landing, and not of the most upright angle" {
  forecast = forecast_of(worked(orders[9], [Slice(65, -100, 65, 100)], []).carving, :salty)
  expect forecast.showings.map(it => it.describe_stem()) == ["46° right", "136° left"]
  expect foretell(forecast) == "Stem 136° left, cherry 98 mm too low."
}

// Nudges hand this block back and forth, between dips at 4.4° on either side. A stem weighs
// nothing, so turning it makes an angle pass without changing the drop.
test "a block that has stable angles, but would settle at none, is given no landing" {
  (tip, words) = each(
    (Point(0, -38), "It would never settle."),
    (Point(0, -62), "It could float upright, but would never settle."),
  )
  block = Block {
    corners: rectangle(135.1, 131.0),
    cherry: Cherry { center: Point(0, -50), tip },
    trinkets: [Trinket(:stone, Point(0, 40), 4)],
  }

  forecast = forecast_of(Carving(block, 1), :salty)
  expect forecast.showings.size == 3 and forecast.landing is none and foretell(forecast) == words
}

test "sinking is foretold while aiming, with the hints showing, and with no cuts left" {
  order = Order { ..orders[3], block: ballasted(100.0).block, cuts: 1 }
  job = worked(order, [Slice(45, -90, 45, 90)], [])
  forecast = forecast_of(job.carving, :mild)
  expect foretell(forecast) == "It would sink."
  expect coach(forecast, job, :mild, 0)
    == "It would sink. There's too little ice to carry the stone."
  expect coach(forecast, job, :mild, 1)
    == "It would sink. On a fresh block, the chef would slice along the purple line."
  expect not foretell(forecast_of(job.carving, :fierce)).contains("sink")
}

// Carvings that stray a little from the chef's have plenty of passes, and of near misses.
test "the advice agrees with the drop, in any tub and with or without hints" {
  set_time_limit(120s)
  var rng = random.new(1), passes = 0, misses = 0
  for order in orders {
    for _ in 0..15 {
      var job = Job(order)
      for slice in order.solution {
        to = Point(slice.to.x + rng.below(81) - 40, slice.to.y + rng.below(81) - 40)
        job.cut(Slice { from: slice.from, to }) catch _ { continue }
      }

      for tub in Tub.all {
        forecast = forecast_of(job.carving, tub)
        words = coach(forecast, job, tub, rng.below(2))
        job.judge(tub)
        is_miss = not job.has_passed(tub) and forecast.showings.any(it => it.passes())
        expect words.contains("promising") == job.has_passed(tub)
        expect words.contains("could float") == is_miss
        expect foretell(forecast).contains("could float") == is_miss
        if job.has_passed(tub) { passes += 1 }
        hull = Hull(job.carving, tub)
        if is_miss and Drop(Survey(hull)).outcome is :rests(rest) {
          expect words.contains(" {Showing(order.block.cherry, hull, rest).describe_stem()}")
          misses += 1
        }
      }
    }
  }

  expect passes >= 20 and misses >= 20
}
