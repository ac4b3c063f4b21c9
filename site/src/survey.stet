// Finds the angles at which a block can rest.
import ./hull { Hull, Pose }
import ./motion { Balance, Run, balance_error, release }
import ./vector { wrapped }

// A nudge tips the block by this many degrees, and lets go.
pub const nudge_angle = 5.0

// The turning force is first sampled all the way round. The samples start at an odd angle, since a
// symmetric block balances exactly at round ones.
const sample_count = 180
const sample_gap = 360.0 / F64(sample_count)
const first_sample = -179.37

// Between samples that are 1° apart, the turning force's arm is taken to sag by no more than this
// many millimeters. The sag grows with the square of the gap.
const most_sag = 0.03

data Sample { angle: F64, arm: F64 }

// A stable angle. `balance` is its position among the survey's balances. The brine turns the block
// toward it from any angle between `from` and `to`.
pub data Rest { balance: Int, pose: Pose, from: F64, to: F64 }

// `balances` has every pose that was found to have no turning force, including those that topple.
pub type Survey {
  pub readonly hull: Hull,
  pub readonly balances: List<Balance>,
  pub readonly rests: List<Rest>,
}
  claim every rest in @rests { @hull.displaces_own_weight(rest.pose) }
  claim every rest in @rests {
    0 <= rest.balance < @balances.size
      and identical(rest.pose, @balances[rest.balance].pose)
      and nudge(@hull, @balances, rest.pose, 5.0).end == rest.balance
      and nudge(@hull, @balances, rest.pose, -5.0).end == rest.balance
  }
  // No balance that survives both nudges is left out.
  claim every balance, found in @balances {
    nudge(@hull, @balances, found.pose, 5.0).end != balance
      or nudge(@hull, @balances, found.pose, -5.0).end != balance
      or (any rest in @rests { rest.balance == balance })
  }
  // Nor is any there twice.
  claim every later in 0..@rests.size {
    every earlier in 0..later { @rests[earlier].balance < @rests[later].balance }
  }

pub fn Survey.new(take hull: Hull) -> Survey {
  claim identical(result.hull, hull)

  balances = find_balances(hull)
  var rests = List<Rest>()
  for balance, found in balances {
    pose = found.pose
    if nudge(hull, balances, pose, nudge_angle).end != balance { continue }
    if nudge(hull, balances, pose, -nudge_angle).end != balance { continue }
    before = balances[(balance - 1).floor_mod(balances.size)].pose
    after = balances[(balance + 1) % balances.size].pose
    from = pose.angle - (pose.angle - before.angle).floor_mod(360.0)
    to = pose.angle + (after.angle - pose.angle).floor_mod(360.0)
    rests.push(Rest { balance, pose, from, to })
  }

  Survey { hull, balances, rests }
}

pub fn nudge(hull: Hull, balances: [Balance], pose: Pose, tilt: F64) -> Run {
  claim identical(result.path[0].angle, pose.angle + tilt)
  claim hull.displaces_own_weight(result.path[0])

  release(hull, balances, hull.afloat(pose.angle + tilt))
}

fn find_balances(hull: Hull) -> List<Balance> {
  claim every balance in result { hull.displaces_own_weight(balance.pose) }

  var balances = List<Balance>()
  if not hull.can_float() { return balances }
  samples = List.filled_by(sample_count, i => Sample(hull, first_sample + F64(i) * sample_gap))
  for i, sample in samples {
    next = samples.get(i + 1) else Sample { ..samples[0], angle: first_sample + 360.0 }
    balances.append(balances_between(hull, sample, next))
  }

  balances
}

// The turning force can change direction and back again between two samples. So this halves the gap
// wherever the force is weak enough for that, as well as where it's seen to change.
fn balances_between(hull: Hull, low: Sample, high: Sample) -> List<Balance> {
  claim every balance in result { hull.displaces_own_weight(balance.pose) }

  (gap, angle) = (high.angle - low.angle, (low.angle + high.angle) / 2.0)
  has_changed = (low.arm > 0.0) != (high.arm > 0.0)
  is_weak = min(low.arm.abs(), high.arm.abs()) < most_sag * gap * gap
  if gap > balance_error / 2.0 and (has_changed or is_weak) {
    middle = Sample(hull, angle)
    return balances_between(hull, low, middle) + balances_between(hull, middle, high)
  }

  if not has_changed { return [] }
  [Balance { pose: hull.afloat(wrapped(angle)), is_dip: low.arm > 0.0 }]
}

fn Sample.new(hull: Hull, angle: F64) -> Sample {
  Sample { angle, arm: hull.lift(hull.afloat(angle)).arm }
}
