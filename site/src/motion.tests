import random
import ./carving { Carving }
import ./orders { orders }
import ./slice { Slice }
import ./survey { Survey }
import ./tub { Tub }

// Follows a block until nothing is left of its motion, however long that takes. Unlike `release`,
// this knows of no balances.
fn final_angle(hull: Hull, from: Pose) -> F64 {
  var motion = Motion { pose: from }, still_steps = 0
  while still_steps < steps_a_second {
    motion.step(hull)
    still_steps = if max(motion.spin.abs(), motion.rise.abs()) < 1e-5 { still_steps + 1 } else { 0 }
  }

  motion.pose.angle
}

fn check_release(survey: Survey, from: Pose) {
  run = release(survey.hull, survey.balances, from)
  expect run.end is some(end)
    and wrapped(survey.balances[end].pose.angle - final_angle(survey.hull, from)).abs() < 0.01
}

test "a block that's let go near any balance is said to stop where it really would" {
  set_time_limit(120s)
  number = each(0..10)
  var rng = random.new(u64(number))
  for _ in 0..3 {
    var carving = Carving(copy orders[number].block, 2)
    while carving.cuts_left > 0 {
      carving.cut(Slice.at(rng.below(360), rng.below(120))) catch _ { continue }
    }

    for tub in Tub.all {
      survey = Survey(Hull(carving, tub))
      expect survey.balances.size >= 2
      for balance in survey.balances {
        for reach in [-8.0, -0.3, -0.02, 0.02, 0.3, 8.0] {
          tilt = reach * (0.5 + rng.float() / 2.0)
          check_release(survey, survey.hull.afloat(balance.pose.angle + tilt))
        }
      }
    }
  }
}
