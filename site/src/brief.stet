// The top of the order's card.
import ./game
import ./orders { orders }
import ./shelf

pub view Brief() {
  <section class="brief paper light">
    <p class="eyebrow">
      match game.order_number {
        some(number) => "Order {number + 1} of {orders.size}"
        none => if game.is_draft { "Draft" } else { "Finished order" }
      }
    </p>
    <h2>{game.job.order.title}</h2>
    if game.own is none { <p class="note">{game.job.order.note}</p> }
    if shelf.has_failed {
      <p class="unsaved" role="alert">"Couldn't save. A reload would lose your changes."</p>
    }
  </section>
}
