// The moves that change the carving, and the choices of slice, hint and tub.
import ./effects
import ./game
import ./keeping
import ./slice { Shift, Slice }
import ./tub { Tub }

pub fn cut(stroke: Slice) {
  offcut = game.bench.job.carving.offcut(stroke)
  game.change(bench => bench.cut(stroke)) catch reason {
    game.enter(:refused(reason))
    effects.refused()
    return
  }

  end_move()
  effects.sliced(offcut)
}

pub fn shift(way: Shift) {
  game.change(bench => bench.shift(way)) catch obstacle {
    game.set_obstacle(obstacle)
    effects.refused()
    return
  }

  end_move()
}

pub fn undo() {
  if not game.can_undo { return }
  game.change(bench => bench.undo())
  end_move()
}

pub fn start_over() {
  game.change(bench => bench.start_over())
  end_move()
}

// Any change to the carving is saved, and calls off a drop or a slice that's being aimed.
fn end_move() {
  keeping.keep_job()
  game.enter(:idle)
}

pub fn pick(position: Int) {
  game.change(bench => bench.pick(position))
  game.set_obstacle(none)
}

pub fn next_hint() {
  game.change(bench => bench.next_hint())
  if game.phase is not :dropping(_) { game.enter(:idle) }
}

pub fn choose_tub(chosen: Tub) {
  if chosen == game.tub and game.phase is :dropping(_) { return }
  game.change(bench => bench.tub = chosen)

  // In Design, a drag goes on over the new tub.
  if not game.is_designing { game.enter(:idle) }
}
