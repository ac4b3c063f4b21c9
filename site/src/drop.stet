// A whole drop, worked out in advance: the fall, the roll, and the nudges that test where it stops.
// The page only plays it back, so its outcome can't depend on the frame rate.
import ./hull { Pose }
import ./motion { release, steps_a_second }
import ./survey { Rest, Survey, nudge, nudge_angle }
import ./vector { Vector }

pub const frames_a_second = steps_a_second

// The middle of an uncut block hangs this far above the brine.
pub const hanging_height = 215.0

// Two shallow dips can hand a block back and forth, so it only gets so many chances.
const most_topples = 3
const push_frames = 30
const sinking_frames = 3 * frames_a_second

// Which part of a drop a frame belongs to.
pub type Movement = rolling | pushed(tilt: F64) | returning | toppling

pub type Outcome = rests(Rest) | restless | sank
pub data Frame { pose: Pose, movement: Movement }
pub data Drop { frames: List<Frame>, outcome: Outcome }

pub fn hanging_pose(center_of_mass: Vector) -> Pose {
  Pose { angle: 0.0, height: hanging_height + center_of_mass.y }
}

pub fn Drop.new(survey: Survey) -> Drop {
  // A drop that counts ends, on the screen too, at one of the survey's stable angles.
  claim if result.outcome is :rests(rest) {
    (any known in survey.rests { identical(known, rest) })
      and result.frames.size > 0
      and identical(result.frames[result.frames.size - 1].pose, rest.pose)
  }

  claim (result.outcome is :sank) == not survey.hull.can_float()

  // A floating block whose fall stops at a stable angle is never refused it, or moved to another.
  spec fall = release(survey.hull, survey.balances, hanging_pose(survey.hull.center))
  claim every known in survey.rests {
    if survey.hull.can_float() and fall.end == known.balance {
      result.outcome is :rests(rest) and identical(rest, known)
    }
  }

  var run = release(survey.hull, survey.balances, hanging_pose(survey.hull.center))
  if not survey.hull.can_float() {
    sinking = run.path[..sinking_frames].map(pose => Frame { pose, movement: :rolling })
    return Drop { frames: sinking, outcome: :sank }
  }

  var frames = paced(run.path, :rolling)
  var end = run.end, tilt = nudge_angle
  for _ in 0..=most_topples {
    balance = end else panic("a block that floats has a balance")
    pose = survey.balances[balance].pose
    end = film_nudge(edit frames, survey, balance, tilt)
    if end == balance {
      tilt = -tilt
      end = film_nudge(edit frames, survey, balance, tilt)
    }

    if survey.rests.first_where(it => it.balance == balance) is some(rest) {
      frames.push(Frame { pose, movement: :returning })
      return Drop { frames, outcome: :rests(rest) }
    }
  }

  Drop { frames, outcome: :restless }
}

// This is none once the drop is over.
pub fn Drop.frame_at(self, seconds: F64) -> Frame? {
  @frames.get((seconds * F64(frames_a_second)).to_int_clamped())
}

// Returns the balance that the block stops at afterward.
fn film_nudge(edit frames: List<Frame>, survey: Survey, balance: Int, tilt: F64) -> Int? {
  start = survey.balances[balance].pose
  for frame in 0..push_frames {
    angle = start.angle + tilt * F64(frame) / F64(push_frames)
    frames.push(Frame { pose: survey.hull.afloat(angle), movement: :pushed(tilt) })
  }

  run = nudge(survey.hull, survey.balances, start, tilt)
  frames.append(paced(run.path, if run.end == balance { :returning } else { :toppling }))
  run.end
}

// A run ends in a long, slow creep. So this skips more and more steps as it goes on, but never so
// many that the block is seen to jump.
fn paced(path: [Pose], movement: Movement) -> List<Frame> {
  unhurried_frames = if movement == :rolling { 200 } else { 40 }
  var frames = List<Frame>(), skipped = 0
  for pose in path {
    has_moved = if frames.last() is some(last) { is_far(last.pose, pose) } else { true }
    if has_moved or skipped >= (frames.size - unhurried_frames) / 8 {
      frames.push(Frame { pose, movement })
      skipped = 0
    } else {
      skipped += 1
    }
  }

  frames
}

fn is_far(a: Pose, b: Pose) -> Bool {
  (a.angle - b.angle).abs() > 0.25 or (a.height - b.height).abs() > 0.25
}
