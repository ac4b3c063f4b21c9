// The order's ticket: its tubs, and the ring's angles in words.
import ./game
import ./showing { Showing }
import ./tub { Tub }

pub view Ticket() {
  <section class="ticket paper light">
    <h3>"Brine"</h3>
    <div class="tubs" role="group" aria-label="Brine">
      for tub in Tub.all { <TubButton tub={tub}/> }
    </div>
    <h3>"Stable angles in the {game.tub.name} tub"</h3>
    <ul class="angles">
      for i, showing in game.showings key i { <Angle showing={showing}/> }
    </ul>
    if game.showings.is_empty() { <p>"There are none."</p> }
  </section>
}

view TubButton(tub: Tub) {
  is_ordered = game.job.order.tubs.has(tub)

  <button
    class="plain tub-{tub.name}"
    aria-pressed={game.tub == tub}
    on.click={game.choose_tub(tub)}
  >
    <b>{tub.label}</b>
    <small>"{tub.density.to_fixed(2)} g/ml"</small>
    if is_ordered { <mark>"ordered"</mark> }
  </button>
}

view Angle(showing: Showing) {
  <li class.passes={showing.passes()}>
    <span class.good={showing.is_upright()}>"Stem {showing.describe_stem()}"</span>
    <span class.good={showing.is_dry()}>"Cherry {showing.describe_fruit()}"</span>
  </li>
}
