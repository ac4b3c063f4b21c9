import ./drop { Drop }
import ./orders { orders }
import ./samples { forecast_of, heavy_plan, tea_design, worked, zoe_plan }
import ./slice { Point }

fn draft_of(design: Design) -> Creation { Creation("own", Plan { title: "Mine", design }) }

fn landing(job: Job, tub: Tub) -> Text {
  showing = forecast_of(job.carving, tub).landing else return "none"
  "{showing.describe_stem()}, {showing.describe_fruit()}"
}

test "a title has 1 to 40 characters, of which one can be seen, and is kept as it's typed" {
  for title in ["x", " x  ", "é".repeat(40), "🍒".repeat(40), zoe_plan.title] {
    expect Creation("own", Plan { title, design: tea_design }).order.title == title
  }

  for title in ["", "  ", "\t\n", "\u{a0}\u{3000}", "\u{200b}", "\u{1}", "x".repeat(41)] {
    expect Creation("own", Plan { title, design: tea_design }) fails Fault.bad_title
  }
}

test "a draft is finished only once its carving has been dropped, and takes its slices as hints" {
  var creation = draft_of(tea_design)
  var job = worked(creation.order, [Slice(17, 90, 127, -50)], [:bitter])
  expect lacks(job) == [:no_pass(:fierce)] and creation.order.solution.is_empty()
  expect creation.finish(job) fails Fault.unfinishable
  job.judge(:fierce)
  expect lacks(job).is_empty() and job.carving.percent_kept() == 89
  creation.finish(job)
  expect creation.order.solution == job.carving.slices and not creation.is_draft()
  expect creation.finish(job) fails Fault.unfinishable
}

test "a crooked stem and wasted ice are each named" {
  expect lacks(worked(draft_of(tea_design).order, [Slice(21, 90, 131, -50)], [:fierce]))
    == [:crooked]
  stingy = draft_of(Design { ..tea_design, percent_to_keep: 90 })
  expect lacks(worked(stingy.order, [Slice(17, 90, 127, -50)], [:fierce])) == [:wasteful]
}

test "a block that passes uncut can't be finished, until it's ordered for a tub where it doesn't" {
  design = Design { ..tea_design, cherry: Point(0, 45), stem: 0 }
  var easy = draft_of(design)
  expect landing(Job(easy.order), :fierce) == "straight up, 22 mm clear"
  for job in [
    worked(easy.order, [], [:fierce]),
    worked(easy.order, [Slice(-90, -68, 90, -68)], [:fierce]),
  ] {
    expect job.stars() == 3 and lacks(job) == [:passes_uncut]
    expect easy.finish(job) fails Fault.unfinishable
  }

  harder = Job(draft_of(Design { ..design, tubs: [:salty, :fierce] }).order)
  expect landing(harder, :salty) == "straight up, 2 mm too low"
  expect lacks(harder) == [:no_pass(:salty), :no_pass(:fierce)]
}

test "a block that sinks uncut can be finished, after a drop in each of its tubs" {
  var creation = draft_of(heavy_plan.design)
  expect Drop(Survey(Hull(Job(creation.order).carving, :mild))).outcome == :sank
  slices = [Slice(45, 90, 45, -90), Slice(-40, 80, 60, 20), Slice(-20, 80, -120, 20)]
  var job = worked(creation.order, slices, [:mild])
  expect job.carving.percent_kept() == 62 and lacks(job) == [:no_pass(:salty)]
  expect landing(job, :mild) == "straight up, 5 mm clear"
  expect landing(job, :salty) == "straight up, 13 mm clear"
  job.judge(:salty)
  creation.finish(job)
  expect creation.plan.hints == heavy_plan.hints
}

test "a copy of any of the caterer's orders can be finished with the chef's slices" {
  order = orders[each(0..10)]
  var creation = draft_of(Design(order))
  job = worked(creation.order, order.solution, Tub.all.reversed())
  expect lacks(job).is_empty()
  creation.finish(job)
  expect solved(creation.order).carving == job.carving
}

test "a plan isn't taken as finished unless its hints could have finished it" {
  for plan in [
    Plan { ..zoe_plan, design: Design { ..tea_design, percent_to_keep: 90 } },
    Plan { ..zoe_plan, hints: [Slice(28, 90, 28, -90)] },
    Plan { ..zoe_plan, hints: [Slice(21, 90, 131, -50)] },
    Plan { ..zoe_plan, hints: [Slice(17, 90, 127, -50), Slice(140, 90, 140, -90)] },
    Plan { ..zoe_plan, hints: List<Slice>() },
    Plan { ..heavy_plan, design: Design { ..heavy_plan.design, cuts: 2 } },
  ] {
    expect Creation("own", plan) fails Fault.unfinishable
  }
}
