import ./creation { Plan }
import ./design { Design }
import ./orders { orders }
import ./samples { draft_plan, finished_plan, tea_design, twins_slices, winning, worked }

fn half_done_twins() -> Bench {
  Bench(:caterers(6), worked(orders[6], twins_slices, [:salty]))
}

fn opened(plan: Plan, slices: [Slice]) -> Bench {
  creation = Creation("own", plan)
  Bench(:own(creation), worked(creation.order, slices, [:fierce]))
}

test "an order opens over its next tub, and for designing only if it's an uncut draft" {
  expect half_done_twins().tub == :fierce and not half_done_twins().is_designing
  expect opened(draft_plan("Mine"), []).is_designing
  expect not opened(draft_plan("Mine"), winning.slices).is_designing
  expect not opened(finished_plan("Mine"), []).is_designing
}

test "a pick outlasts a shift and a refused slice, but not a change in the number of slices" {
  var bench = half_done_twins()
  bench.pick(0)
  bench.shift(:shallower)
  expect bench.cut(Slice(22, 90, 22, -90)) fails _
  expect bench.picked() == 0
  bench.start_over()
  expect bench.picked() is none
  bench.undo()
  expect bench.picked() == 1
}

test "Undo brings back what Fresh block threw away just once, and then takes back a slice" {
  var bench = half_done_twins()
  bench.start_over()
  bench.undo()
  expect bench == half_done_twins()
  bench.undo()
  expect bench.job == worked(orders[6], twins_slices[..1], [])
}

test "a new title and a Finish keep the carving, and a new design leaves nothing to undo" {
  (plan, slices) = each(
    (draft_plan("Yours"), winning.slices),
    (finished_plan("Mine"), winning.slices),
    (Plan { ..draft_plan("Mine"), design: Design { ..tea_design, cuts: 2 } }, List<Slice>()),
  )
  var bench = opened(draft_plan("Mine"), winning.slices)
  bench.revise(Creation("own", plan))
  expect bench.source == opened(plan, slices).source and bench.job == opened(plan, slices).job
  expect bench.can_undo() == not slices.is_empty()
}
