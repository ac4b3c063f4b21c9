// The status line and the buttons under the canvas.
import icons { Icon }
import ./advice
import ./aiming
import ./book
import ./dropping
import ./game
import ./moves
import ./orders { orders }
import ./preview
import ./tub { Tub }
import ./workshop

// What the main button does.
type Step = carve | drop | skip | lift | move_to(Tub) | next_order(Int) | open_book

live step: Step = match game.phase {
  _ if game.is_designing => :carve
  :dropping(_) => :skip
  :landed(_) if dropping.has_just_passed and game.bench.job.next_tub() is some(tub) => :move_to(tub)
  :landed(_)
    if dropping.has_just_served and game.order_number is some(at) and at + 1 < orders.size =>
      :next_order(at + 1)
  :landed(_) if dropping.has_just_served => :open_book
  :landed(_) => :lift
  else => :drop
}

live step_label = match @step {
  :carve => "Carve it"
  :drop => "Drop it in"
  :skip => "Skip ahead"
  :lift => "Lift it out"
  :move_to(tub) => "To the {tub.name} tub"
  :next_order(_) => "Next order"
  :open_book => "See the book"
}

live hint_label = match game.hints.size {
  0 => "Hint"
  shown if shown < game.bench.job.order.solution.size => "Next hint"
  else => "Hide hints"
}

live status = match game.phase {
  _ if game.is_designing => designing_status()
  _ if game.obstacle is some(obstacle) => advice.explain_obstacle(obstacle)
  :idle => advice.coach(preview.forecast, game.bench.job, game.tub, game.hints.size)
  :refused(reason) => advice.explain(reason)
  :dragging(_, _) => aiming_status("Let go to slice.")
  :steering(_, _) => aiming_status("Arrows aim, and Enter slices.")
  :dropping(_) => advice.narrate(dropping.frame?.movement else :rolling)
  :landed(drop) => advice.report(drop.outcome, preview.forecast.showings)
}

fn aiming_status(when_clear: Str) -> Text {
  blade = aiming.blade else return "Drag further to aim, or let go to leave it."
  if game.bench.job.carving.refusal(blade) is some(reason) { return advice.explain(reason) }
  "{advice.foretell(preview.forecast)} {when_clear}"
}

fn designing_status() -> Text {
  if workshop.refusal is some((_, objection)) { return objection.reason() }
  if game.can_undo {
    return "Changing anything but the title gives a fresh block, and loses your slices."
  }

  "Drag the cherry, the tip of its stem, a stone or a cork, or type the figures."
}

pub view Controls(on.open_book) {
  live is_uncut = game.bench.job.carving.slices.is_empty()
  live is_refused =
    game.phase is :refused(_) or game.obstacle is not none or workshop.refusal is not none

  fn take_step() {
    match @step {
      :carve => workshop.carve()
      :drop => dropping.drop_in()
      :skip => dropping.land()
      :lift => dropping.lift_out()
      :move_to(tub) => moves.choose_tub(tub)
      :next_order(number) => book.choose_caterers(number)
      :open_book => on.open_book()
    }
  }

  <div class="tuning">
    <p class="advice" role="status" class.refused={@is_refused}>{@status}</p>
    if not game.is_designing { <Shifts/> }
  </div>
  <div class="controls">
    <Cuts/>
    if not game.is_draft {
      <button class="ghost" on.click={moves.next_hint()}>
        <Icon name={icons.lightbulb}/><span>{@hint_label}</span>
      </button>
    }
    if not game.is_designing {
      <button class="ghost" disabled={not game.can_undo} on.click={moves.undo()}>
        <Icon name={icons.undo_2}/><span>"Undo"</span>
      </button>
      <button class="ghost" disabled={@is_uncut} on.click={moves.start_over()}>
        <Icon name={icons.snowflake}/><span>"Fresh block"</span>
      </button>
    }
    // Its meaning changes with each press, so the second half of a double click is ignored.
    <button class="primary" on.click={if event.click_count < 2 { take_step() }}>
      {@step_label}
    </button>
  </div>
}

// Every cut has its button from the start, so that none moves when a slice is taken.
view Shifts() {
  <div class="shifts" role="group" aria-label="Shift a slice">
    <span aria-hidden="true">"Slice"</span>
    for position in 0..game.bench.job.order.cuts {
      <button
        class="pick"
        aria-label="Slice {position + 1}"
        aria-pressed={game.picked == position}
        disabled={position >= game.bench.job.carving.slices.size}
        on.click={moves.pick(position)}
      >
        "{position + 1}"
      </button>
    }
    <button disabled={game.picked is none} on.click={moves.shift(:shallower)}>"Shallower"</button>
    <button disabled={game.picked is none} on.click={moves.shift(:deeper)}>"Deeper"</button>
  </div>
}

view Cuts() {
  left = game.bench.job.carving.cuts_left

  <p class="cuts">
    <span aria-hidden="true">
      for cut in 0..game.bench.job.order.cuts { <i class.spent={cut >= left}></i> }
    </span>
    "{left.with_noun("cut", "cuts")} left"
  </p>
}
