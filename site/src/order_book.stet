// The dialog in which to choose an order.
import icons { Icon }
import storage
import widgets/dialog
import ./block { Block }
import ./book
import ./entry { Listing, book_room }
import ./game
import ./library
import ./orders { orders }
import ./scores
import ./stars { StarRow }

pub view OrderBook(on.close) {
  live other_tabs = storage.watch(library.prefix, on.outside_change: library.refresh())

  fn choose(number: Int) {
    book.choose_caterers(number)
    on.close()
  }

  fn choose_own(id: Str) {
    book.choose_own(id)
    on.close()
  }

  <dialog.Dialog class="book paper light" aria-label="Order book" on.close={on.close()}>
    <h2>"Order book"</h2>
    if scores.progress.first_unserved() is none {
      <p class="note">
        "Every order is served, and the ice cream never looked better. "
        "You've earned {scores.progress.total()} of {orders.size * 3} stars."
      </p>
    }
    <div class="orders">
      for number, order in orders {
        <button class="plain" aria-current={number == game.order_number} on.click={choose(number)}>
          <Thumbnail block={order.block}/>
          <b>{order.title}</b>
          <StarRow earned={scores.progress.stars(order.id)}/>
        </button>
      }
    </div>
    <div class="own-heading">
      <h3>"Your own orders"</h3>
      <small>"{library.book.size} of {book_room}"</small>
      <button class="primary" on.click={if book.start_draft() { on.close() }}>
        <Icon name={icons.plus}/>"New order"
      </button>
    </div>
    if library.book.is_empty() {
      <p class="note">"Freeze a block of your own, and challenge a friend. Theirs go here too."</p>
    }
    <div class="orders own" tabindex="-1">
      for listing in library.book {
        <OwnOrder listing={listing} on.choose={choose_own(listing.id)}/>
      }
    </div>
    <footer><button on.click={on.close()}>"Close"</button></footer>
  </dialog.Dialog>
}

action ask_to_delete(id: Text, title: Text) {
  skip if running

  if await dialog.confirm(
    "Delete “{title}”?",
    detail: "Its carving and its stars go too.",
    accept: "Delete",
    is_destructive: true,
  ) {
    book.delete_own(id)
  }
}

view OwnOrder(listing: Listing, on.choose) {
  order = listing.creation.order

  <div>
    <button
      class="plain"
      aria-current={listing.id == game.bench.job.order.id}
      on.click={on.choose()}
    >
      <Thumbnail block={order.block}/>
      <b>{order.title}</b>
      if listing.creation.is_draft() {
        <span class="badge">"Draft"</span>
      } else {
        <StarRow earned={listing.stars}/>
      }
    </button>
    <button
      class="ghost small"
      aria-label="Delete {order.title}"
      on.click={ask_to_delete(order.id, order.title)}
    >
      <Icon name={icons.trash_2}/>"Delete"
    </button>
  </div>
}

view Thumbnail(block: Block) {
  (fruit, tip) = (block.cherry.center, block.cherry.tip)

  <svg viewBox="-145 -145 290 290" aria-hidden="true">
    <g transform="scale(1 -1)">
      <polygon points={block.corners.map(it => "{it.x},{it.y}").join(" ")} fill="#c6e7f8"/>
      for i, trinket in block.trinkets key i {
        disc = trinket.disc
        <circle
          class="trinket-{trinket.material.name}"
          cx={disc.center.x}
          cy={disc.center.y}
          r={disc.radius}
        />
      }
      <line
        x1={fruit.x}
        y1={fruit.y}
        x2={tip.x}
        y2={tip.y}
        stroke="#3f7a2a"
        stroke-width="5"
        stroke-linecap="round"
      />
      <circle cx={fruit.x} cy={fruit.y} r="12" fill="#d8183c"/>
    </g>
  </svg>
}
