// The line that the player is aiming along, by a drag or by the keys.
import ./game
import ./moves
import ./scores
import ./slice { Slice }
import ./snap { snapped }

// A shorter drag is a slip of the hand. So dragging back to the start calls off a slice.
const shortest_drag = 14.0

// The keyboard's blade starts this far from the middle of the block, and stays inside the ring.
const first_distance = 60
const most_distance = 140

pub live blade: Slice? = match game.phase {
  :steering(bearing, distance) => Slice.at(bearing, distance)
  :dragging(_, :blade(line)) if line.length() >= shortest_drag =>
    snapped(line, game.hints, game.bench.job.carving)
  else => none
}

// A newcomer is shown how to aim.
pub live is_newcomer = game.order_number == 0
  and scores.progress.total() == 0
  and game.bench.job.carving.slices.is_empty()
  and @blade is none
  and game.hints.is_empty()

pub fn steer(swing: Int, slide: Int) {
  match game.phase {
    :idle | :refused(_) => game.enter(:steering(0, first_distance))
    :steering(bearing, distance) => game.enter(
      :steering(bearing + swing, (distance + slide).clamp(-most_distance, most_distance))
    )
    else => return
  }
}

// Takes the slice that's being aimed, if there is one.
pub fn cut() {
  line = @blade
  game.enter(:idle)
  if line is some(stroke) { moves.cut(stroke) }
}
