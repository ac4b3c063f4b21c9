// The keyboard's commands. The whole game can be played with them.
import widgets/shortcuts { Command }
import ./aiming
import ./drag
import ./dropping
import ./game
import ./moves
import ./slice { Shift }

pub type Move = swing(Int) | slide(Int) | cut | call_off | drop | undo | pick_next | shift(Shift)

const aiming_commands: List<Command<Move>> = [
  Command { id: :slide(2), label: "Move the blade out", keys: "up" },
  Command { id: :slide(-2), label: "Move the blade in", keys: "down" },
  Command { id: :cut, label: "Slice", keys: "enter" },
]

const holding_commands: List<Command<Move>> = [
  Command { id: :call_off, label: "Put the blade down", keys: "escape" },
]

const standing_commands: List<Command<Move>> = [
  Command { id: :drop, label: "Drop in, skip ahead or lift out", keys: "d" },
  Command { id: :undo, label: "Undo", keys: "mod+z" },
  Command { id: :swing(2), label: "Pick up the blade, or swing it left", keys: "left" },
  Command { id: :swing(-2), label: "Swing it right", keys: "right" },
  Command { id: :pick_next, label: "Pick the next slice", keys: "p" },
  Command { id: :shift(:deeper), label: "Shift it in, deeper", keys: "i" },
  Command { id: :shift(:shallower), label: "Shift it out, shallower", keys: "o" },
]

pub const all = standing_commands + aiming_commands + holding_commands

// Enter and the vertical arrows keep their usual jobs unless a slice is being aimed. A drag that's
// too short to aim can still be called off.
pub live available = match game.phase {
  :dragging(_, :thing(_)) => holding_commands
  _ if game.is_designing => []
  _ if aiming.blade is not none => all
  :dragging(_, _) => standing_commands + holding_commands
  else => standing_commands
}

pub fn run(move: Move, is_repeat: Bool) {
  match move {
    :swing(degrees) => aiming.steer(degrees, 0)
    :slide(distance) => aiming.steer(0, distance)
    :cut => aiming.cut()
    :call_off => drag.call_off()
    :drop => if not is_repeat { dip() }
    :undo => moves.undo()
    :pick_next => if game.picked is some(at) {
      moves.pick((at + 1) % game.bench.job.carving.slices.size)
    }
    :shift(way) => moves.shift(way)
  }
}

fn dip() {
  match game.phase {
    :dropping(_) => dropping.land()
    :landed(_) => dropping.lift_out()
    else => dropping.drop_in()
  }
}
