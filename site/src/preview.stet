// What the canvas and the ticket show: the carving as it would be after what's being aimed or
// dragged. So the player sees what a move would do before paying for it.
import ./carving { Carving }
import ./forecast { Forecast }
import ./game
import ./hull { Hull }
import ./showing { Showing, all_showings }
import ./slice { Slice }
import ./survey { Survey }
import ./tub { Tub }
import ./workshop

pub live carving = if game.is_designing and workshop.preview is some(draft) {
  Carving(draft.order.block, draft.order.cuts)
} else {
  after_slice(game.job.carving, game.blade)
}

pub live survey = Survey(Hull(@carving, game.tub))
pub live forecast = Forecast(@carving.block.cherry, @survey)

pub live other_tubs =
  game.job.order.tubs.filter(it => it != game.tub).map(it => (it, showings_in(@carving, it)))

fn after_slice(take carving: Carving, line: Slice?) -> Carving {
  if line is some(stroke) {
    carving.cut(stroke) catch _ {}
  }

  carving
}

fn showings_in(carving: Carving, other: Tub) -> List<Showing> {
  all_showings(carving.block.cherry, Survey(Hull(carving, other)))
}
