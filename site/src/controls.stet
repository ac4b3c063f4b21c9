// The status line and the buttons under the canvas.
import icons { Icon }
import ./advice
import ./game

live status = match game.phase {
  :idle => advice.coach(game.showings)
  :refused(reason) => advice.explain(reason)
  :dragging(_, _) => aiming_status()
}

fn aiming_status() -> Text {
  blade = game.blade else return "Drag further to aim, or let go to leave it."
  if game.job.carving.refusal(blade) is some(reason) { return advice.explain(reason) }
  "Let go to slice."
}

pub view Controls() {
  live is_uncut = game.job.carving.slices.is_empty()

  <p class="advice" role="status" class.refused={game.phase is :refused(_)}>{@status}</p>
  <div class="controls">
    <Cuts/>
    <button class="ghost" disabled={@is_uncut} on.click={game.undo()}>
      <Icon name={icons.undo_2}/><span>"Undo"</span>
    </button>
    <button class="ghost" disabled={@is_uncut} on.click={game.start_over()}>
      <Icon name={icons.snowflake}/><span>"Fresh block"</span>
    </button>
  </div>
}

view Cuts() {
  left = game.job.carving.cuts_left

  <p class="cuts">
    <span aria-hidden="true">
      for cut in 0..game.job.order.cuts { <i class.spent={cut >= left}></i> }
    </span>
    "{left.with_noun("cut", "cuts")} left"
  </p>
}
