// How a block bobs and rolls once it's let go.
import ./hull { Hull, Pose }
import ./vector { wrapped }

pub const steps_a_second = 120
const step_time = 1.0 / F64(steps_a_second)

// A block's swing has died away long before this. Any creep that's left is hurried to its end.
const swinging_steps = 90 * steps_a_second
const creeping_steps = 2 * steps_a_second

// The block bobs in slow motion, so that the eye can follow it. These numbers set the pace, and
// have no effect on where it balances.
const bob_gravity = 2200.0
const roll_gravity = 7000.0
const bob_drag = 3.6
const roll_drag = 3.0

// A balance's angle is known to within this many degrees.
pub const balance_error = 0.001

// A pose in which the brine doesn't turn the block. Tipped a little, it's turned back into a dip,
// or away from a crest.
pub data Balance { pose: Pose, is_dip: Bool }

data Motion { pose: Pose, rise: F64 = 0.0, spin: F64 = 0.0 }

// `path` has a pose for each step. `end` is the position of the balance that the block stopped at,
// or none if it has no balances.
pub data Run { path: List<Pose>, end: Int? }

fn Motion.step(edit self, hull: Hull) {
  lift = hull.lift(@pose)
  support = lift.displaced / hull.weight
  @rise += (bob_gravity * (support - 1.0) - bob_drag * support * @rise) * step_time
  turning = (roll_gravity * lift.arm / hull.spread).to_degrees()
  @spin += (turning - roll_drag * @spin) * support * step_time
  @pose.height += @rise * step_time
  @pose.angle += @spin * step_time
}

fn Motion.lingers_at(self, balance: Pose) -> Bool {
  is_slow = @spin.abs() < 0.5 and @rise.abs() < 1.0
  is_slow
    and wrapped(@pose.angle - balance.angle).abs() < 0.2
    and @pose.height.is_near(balance.height, 0.2)
}

// A block stays on a crest only if it was let go right on it, as a symmetric one is. Any other is
// just passing, however slowly.
fn Balance.can_hold(self, from: Pose) -> Bool {
  @is_dip or wrapped(from.angle - @pose.angle).abs() < balance_error
}

// Lets the block go, and follows it until it stops at one of the poses in which it balances.
pub fn release(hull: Hull, balances: [Balance], from: Pose) -> Run {
  claim if result.end is some(end) { 0 <= end < balances.size }
  claim result.path.size > 1 and identical(result.path[0], from)

  // However slow it is, a block that has anywhere to stop is never given up on.
  claim (result.end is none) == balances.is_empty()

  // A block that's said to have stopped somewhere is there.
  spec last = result.path[result.path.size - 1]
  claim if result.end is some(end) {
    identical(last, balances[end].pose)
      or (wrapped(last.angle - balances[end].pose.angle).abs() < 0.2
        and last.height.is_near(balances[end].pose.height, 0.2))
  }

  var motion = Motion { pose: from }
  var path: List<Pose> = [from]
  for _ in 0..swinging_steps {
    motion.step(hull)
    path.push(motion.pose)
    end = balances.find_where(it => motion.lingers_at(it.pose) and it.can_hold(from))
    if end is not none { return Run { path, end } }
  }

  if balances.is_empty() { return Run { path, end: none } }
  rest_of_way = creep(hull, balances, motion.pose)
  Run { path: path + rest_of_way.path, end: rest_of_way.end }
}

// With no speed to carry it past a balance, a block ends at the first that the brine turns it to.
fn creep(hull: Hull, balances: [Balance], from: Pose) -> Run {
  require not balances.is_empty()

  level = hull.afloat(from.angle)
  heading = if hull.lift(level).arm > 0.0 { 1.0 } else { -1.0 }

  // This starts a little way back, so that a balance which the block is already on isn't skipped.
  start = from.angle - heading * balance_error
  distances = balances.map(it => ((it.pose.angle - start) * heading).floor_mod(360.0))
  var end = 0
  for i, distance in distances {
    if distance < distances[end] { end = i }
  }

  // A block that barely floats may still be on its way up.
  var path = List.filled_by(creeping_steps, step => {
    share = F64(step) / F64(creeping_steps)
    pose = hull.afloat(start + heading * distances[end] * share)
    Pose { ..pose, height: pose.height + (from.height - level.height) * (1.0 - share) }
  })

  path.push(balances[end].pose)
  Run { path, end }
}
