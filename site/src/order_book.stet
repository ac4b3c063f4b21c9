// The dialog in which to choose an order.
import widgets/dialog
import ./block { Block }
import ./game
import ./orders { orders }
import ./stars { StarRow }

pub view OrderBook(on.close) {
  fn choose(number: Int) {
    // Choosing the order that's already open isn't a change of order, so it disturbs nothing.
    if number != game.order_number { game.open_order(number) }
    on.close()
  }

  <dialog.Dialog class="book paper light" aria-label="Order book" on.close={on.close()}>
    <h2>"Order book"</h2>
    if game.progress.first_unserved() is none {
      <p class="note">
        "Every order is served, and the ice cream never looked better. "
        "You've earned {game.progress.total()} of {orders.size * 3} stars."
      </p>
    }
    <div class="orders">
      for number, order in orders {
        <button class="plain" aria-current={number == game.order_number} on.click={choose(number)}>
          <Thumbnail block={order.block}/>
          <b>{order.title}</b>
          <StarRow earned={game.progress.stars(order.id)}/>
        </button>
      }
    </div>
    <footer><button on.click={on.close()}>"Close"</button></footer>
  </dialog.Dialog>
}

view Thumbnail(block: Block) {
  (fruit, tip) = (block.cherry.center, block.cherry.tip)

  <svg viewBox="-145 -145 290 290" aria-hidden="true">
    <g transform="scale(1 -1)">
      <polygon points={block.corners.map(it => "{it.x},{it.y}").join(" ")} fill="#c6e7f8"/>
      for i, trinket in block.trinkets key i {
        disc = trinket.disc
        <circle
          class="trinket-{trinket.material.name}"
          cx={disc.center.x}
          cy={disc.center.y}
          r={disc.radius}
        />
      }
      <line
        x1={fruit.x}
        y1={fruit.y}
        x2={tip.x}
        y2={tip.y}
        stroke="#3f7a2a"
        stroke-width="5"
        stroke-linecap="round"
      />
      <circle cx={fruit.x} cy={fruit.y} r="12" fill="#d8183c"/>
    </g>
  </svg>
}
