// What the canvas and the ticket show: the carving as it would be after what's being aimed or
// dragged. So the player sees what a move would do before paying for it.
import ./aiming
import ./carving { Carving }
import ./change { Objection, changed }
import ./creation { Creation }
import ./forecast { Forecast }
import ./game
import ./grip { Grip }
import ./hull { Hull }
import ./showing { Showing, all_showings }
import ./slice { Slice }
import ./survey { Survey }
import ./tub { Tub }

// The draft as it would be if the drag were let go now, and why it would stay as it is.
live attempt = after_drag(game.own, game.grip)
pub live draft = @attempt.0
pub live objection = @attempt.1

pub live carving = if game.is_designing and @draft is some(draft) {
  Carving(draft.order.block, draft.order.cuts)
} else {
  after_slice(game.bench.job.carving, aiming.blade)
}

pub live survey = Survey(Hull(@carving, game.tub))
pub live forecast = Forecast(@carving.block.cherry, @survey)

pub live other_tubs =
  game.bench.job.order.tubs.filter(it => it != game.tub).map(it => (it, showings_in(@carving, it)))

fn after_drag(draft: Creation?, held: Grip?) -> (Creation?, Objection?) {
  (some(before), some(moving)) = (draft, held) else return (draft, none)
  after = changed(before, moving.change(before.plan.design)) catch why { return (draft, why) }
  (after, none)
}

fn after_slice(take carving: Carving, line: Slice?) -> Carving {
  if line is some(stroke) {
    carving.cut(stroke) catch _ {}
  }

  carving
}

fn showings_in(carving: Carving, other: Tub) -> List<Showing> {
  all_showings(carving.block.cherry, Survey(Hull(carving, other)))
}
