// The top of the order's card.
import ./creation { Plan }
import ./game
import ./orders { orders }
import ./sharing
import ./store
import ./workshop

pub view Brief() {
  <section class="brief paper light">
    <p class="eyebrow">
      match game.order_number {
        some(number) => "Order {number + 1} of {orders.size}"
        none => if game.is_draft { "Draft" } else { "Finished order" }
      }
    </p>
    <h2 class.steady={game.is_designing}>{game.bench.job.order.title}</h2>
    match game.own {
      none => <p class="note">{game.bench.job.order.note}</p>
      some(own) => if own.is_draft() { <DraftTools/> } else { <Link plan={own.plan}/> }
    }
    if store.has_failed {
      <p class="unsaved" role="alert">"Couldn't save. A reload would lose your changes."</p>
    }
  </section>
}

view Link(plan: Plan) {
  live address = sharing.address_of(plan)

  <div class="tools">
    <input readonly aria-label="Link" value={@address}/>
    <button on.click={sharing.copy_link(@address)}>"Copy link"</button>
  </div>
}

view DraftTools() {
  <div class="tools">
    <div class="segmented" role="group" aria-label="Work on the draft">
      <button aria-pressed={game.is_designing} on.click={workshop.design()}>"Design"</button>
      <button aria-pressed={not game.is_designing} on.click={workshop.carve()}>"Carve"</button>
    </div>
    <button
      class="primary"
      disabled={not workshop.lacking.is_empty()}
      aria-describedby="lacks"
      on.click={workshop.finish()}
    >
      "Finish"
    </button>
  </div>
}
