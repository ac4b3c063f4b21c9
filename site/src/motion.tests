import random
import ./carving { Carving }
import ./drop { hanging_pose }
import ./orders { orders }
import ./samples { carved }
import ./slice { Slice }
import ./survey { Survey }
import ./tub { Tub }

// Follows a block until nothing is left of its motion, however long that takes. Unlike `release`,
// this knows of no balances.
fn final_angle(hull: Hull, from: Pose) -> F64 {
  var motion = Motion { pose: from }, still_steps = 0
  while still_steps < steps_a_second {
    motion.step(hull)
    still_steps = if max(motion.spin.abs(), motion.rise.abs()) < 1e-5 { still_steps + 1 } else { 0 }
  }

  motion.pose.angle
}

// Returns whether the block took over 90 seconds.
fn check_release(survey: Survey, from: Pose) -> Bool {
  run = release(survey.hull, survey.balances, from)
  expect run.end is some(end)
    and wrapped(survey.balances[end].pose.angle - final_angle(survey.hull, from)).abs() < 0.01
  for i in 1..run.path.size {
    expect wrapped(run.path[i].angle - run.path[i - 1].angle).abs() < 8.0
    expect run.path[i].height.is_near(run.path[i - 1].height, 10.0)
  }

  run.path.size > 90 * steps_a_second
}

test "a block that's let go near any balance is said to stop where it really would" {
  set_time_limit(120s)
  number = each(0..10)
  var rng = random.new(u64(number))
  for _ in 0..3 {
    var carving = Carving(copy orders[number].block, 2)
    while carving.cuts_left > 0 {
      carving.cut(Slice.at(rng.below(360), rng.below(120))) catch _ { continue }
    }

    for tub in Tub.all {
      survey = Survey(Hull(carving, tub))
      expect survey.balances.size >= 2
      for balance in survey.balances {
        for reach in [-8.0, -0.3, -0.02, 0.02, 0.3, 8.0] {
          tilt = reach * (0.5 + rng.float() / 2.0)
          _ = check_release(survey, survey.hull.afloat(balance.pose.angle + tilt))
        }
      }
    }
  }
}

// The first four have a nearly level stretch. The last barely floats, and is slow to come up.
test "so is one that creeps, whether it's dropped or nudged" {
  set_time_limit(120s)
  (number, tub, slices): (Int, Tub, List<(Int, Int)>) = each(
    (9, :salty, [(11, 92), (235, 71)]),
    (4, :bitter, [(253, 101)]),
    (6, :bitter, [(258, 110)]),
    (8, :mild, [(293, 105)]),
    (5, :mild, [(270, -15), (180, 30), (90, 98)]),
  )
  (bearing, distance) = slices[slices.size - 1]
  var slow_runs = 0
  for swing in -3..=3 {
    for slide in -1..=1 {
      nearby = slices[..slices.size - 1] + [(bearing + swing, distance + slide)]
      survey = Survey(Hull(carved(number, nearby), tub))
      if not survey.hull.can_float() { continue }
      var starts: List<Pose> = [hanging_pose(survey.hull.center)]
      for balance in survey.balances {
        for tilt in [-5.0, 5.0] { starts.push(survey.hull.afloat(balance.pose.angle + tilt)) }
      }

      slow_runs += starts.count(start => check_release(survey, start))
    }
  }

  expect slow_runs > 0
}
