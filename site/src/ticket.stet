// The order's ticket: its stars, its tubs, and the ring's angles in words.
import ./advice { describe_lack }
import ./designer { Designer }
import ./game
import ./help { Legend }
import ./job { plumb_lean }
import ./moves
import ./preview
import ./showing { Showing, most_lean }
import ./stars { Star }
import ./tub { Tub }
import ./workshop

pub view Ticket() {
  <section class="ticket paper light">
    if game.is_designing and game.own is some(draft) {
      <Designer key={draft.order.id} plan={draft.plan}/>
    } else {
      <h3>"Three stars"</h3>
      <Goals/>
    }
    if game.is_draft { <Lacks/> }
    <h3>"Brine"</h3>
    <div class="tubs" role="group" aria-label="Brine">
      for tub in Tub.all { <TubButton tub={tub}/> }
    </div>
    <h3>"Stable angles in the {game.tub.name} tub"</h3>
    <ul class="angles">
      for i, showing in preview.forecast.showings key i { <Angle showing={showing}/> }
    </ul>
    if preview.forecast.showings.is_empty() { <p>"There are none."</p> }
    <h3>"Reading the ring"</h3>
    <Legend has_beads={not preview.other_tubs.is_empty()}/>
  </section>
}

view Goals() {
  job = game.bench.job

  <ul class="goals">
    <li><Star is_earned={job.is_served()}/>"Cherry dry, and stem within {most_lean}°"</li>
    <li><Star is_earned={job.is_served() and job.is_plumb()}/>"Stem within {plumb_lean}°"</li>
    <li>
      <Star is_earned={job.is_served() and job.is_generous()}/>
      "Keep {job.order.percent_to_keep}% of the ice"
      <small class.short={preview.carving.percent_kept() < job.order.percent_to_keep}>
        "{preview.carving.percent_kept()}% left"
      </small>
    </li>
  </ul>
}

view Lacks() {
  <h3>"To finish"</h3>
  <ul class="lacks" id="lacks">
    for i, lack in workshop.lacking key i { <li>{describe_lack(lack, game.bench.job)}</li> }
    if workshop.lacking.is_empty() {
      <li class="ready">
        "It's ready. Finish makes your slices the hints, and fixes the design for good."
      </li>
    }
  </ul>
}

view TubButton(tub: Tub) {
  is_ordered = game.bench.job.order.tubs.has(tub)
  has_passed = game.bench.job.has_passed(tub)

  <button
    class="plain tub-{tub.name}"
    aria-pressed={game.tub == tub}
    on.click={moves.choose_tub(tub)}
  >
    <b>{tub.label}</b>
    <small>"{tub.density.to_fixed(2)} g/ml"</small>
    if is_ordered {
      <mark class.passed={has_passed}>
        if has_passed { "passed" } else { "ordered" }
      </mark>
    }
  </button>
}

view Angle(showing: Showing) {
  is_marked = preview.forecast.marks(showing)

  <li class.passes={showing.passes()} class.landing={is_marked}>
    <span class.good={showing.is_upright()}>"Stem {showing.describe_stem()}"</span>
    if is_marked { <b>"ends here"</b> }
    <span class.good={showing.is_dry()}>"Cherry {showing.describe_fruit()}"</span>
  </li>
}
