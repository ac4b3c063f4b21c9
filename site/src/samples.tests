// Blocks, jobs and plans that several files of tests share.
import ./block { Block, Cherry, Trinket, rectangle }
import ./carving { Carving }
import ./creation { Plan }
import ./design { Design, Inset }
import ./entry { Entry }
import ./forecast { Forecast }
import ./hull { Hull }
import ./job { Job }
import ./orders { Order, orders }
import ./saved_carving { SavedCarving }
import ./showing { Showing, all_showings }
import ./slice { Disc, Point, Slice }
import ./survey { Survey }
import ./tub { Tub }

// A rectangle whose cherry is `rise` above its middle, with the stem pointing up.
pub fn slab(width: F64, height: F64, rise: i8 = 0) -> Carving {
  cherry = Cherry { center: Point(0, rise), tip: Point(0, Int(rise) + 22) }
  Carving(Block { corners: rectangle(width, height), cherry }, 8)
}

// A square with a cherry in the middle, and a large stone below that.
pub fn ballasted(width: F64) -> Carving {
  stone = Trinket { material: :stone, disc: Disc { center: Point(0, -30), radius: 19 } }
  Carving(Block { ..slab(width, width).block, trinkets: [stone] }, 8)
}

// What's left of a square after every stroke that isn't refused.
pub fn whittled(strokes: [(i8, i8, i8, i8)]) -> Carving {
  var carving = slab(180.0, 180.0, rise: 40)
  for (x1, y1, x2, y2) in strokes {
    carving.cut(Slice(x1, y1, x2, y2)) catch _ { continue }
  }

  carving
}

// An order's block, after slices that each have a bearing and a distance from its middle.
pub fn carved(order_number: Int, slices: [(Int, Int)]) -> Carving {
  order = orders[order_number]
  var carving = Carving(copy order.block, order.cuts)
  for (bearing, distance) in slices { carving.cut(Slice.at(bearing, distance)) }

  carving
}

// An order after these slices, and then a drop in each of these tubs. Resuming a save is checked
// against this, so this makes the moves itself. A refused slice fails the test.
pub fn worked(order: Order, slices: [Slice], tubs: [Tub]) -> Job {
  var job = Job(order)
  for slice in slices { job.cut(slice) }
  for tub in tubs { job.judge(tub) }

  job
}

pub fn forecast_of(carving: Carving, tub: Tub) -> Forecast {
  Forecast(carving.block.cherry, Survey(Hull(carving, tub)))
}

pub fn showings_in(carving: Carving, tubs: [Tub]) -> List<(Tub, List<Showing>)> {
  tubs.map(tub => (tub, all_showings(carving.block.cherry, Survey(Hull(carving, tub)))))
}

pub const tea_design = Design(orders[0])

// These two are finished. The first has a title that's awkward in a link or a page, and the second
// a block that sinks uncut.
pub const zoe_plan = Plan {
  title: "Zoë's <b> & 50% #1",
  design: tea_design,
  hints: [Slice(127, -50, 17, 90)],
}

pub const heavy_plan = Plan {
  title: "Heavy going",
  design: Design {
    outline: "tea",
    cherry: Point(-30, 45),
    stem: 0,
    insets: [
      Inset { material: :stone, center: Point(75, 40), radius: 25 },
      Inset { material: :stone, center: Point(75, -40), radius: 25 },
      Inset { material: :cork, center: Point(-30, 10), radius: 10 },
    ],
    tubs: [:mild, :salty],
    cuts: 3,
    percent_to_keep: 60,
  },
  hints: [Slice(45, -90, 45, 90), Slice(60, 20, -40, 80), Slice(-20, 80, -120, 20)],
}

pub fn finished_plan(title: Str) -> Plan { Plan { ..zoe_plan, title } }
pub fn draft_plan(title: Str) -> Plan { Plan { ..zoe_plan, title, hints: none } }

// The save of the first order's block, after the slice and the drop that earn its three stars.
pub const winning = SavedCarving { slices: zoe_plan.hints else [], passes: [:fierce] }

pub fn served_entry(title: Str) -> Entry {
  Entry { plan: finished_plan(title), carving: winning, stars: 3 }
}

pub const twins_slices: List<Slice> = [Slice(-110, 81, 90, 102), Slice(-123, 56, -45, -128)]
