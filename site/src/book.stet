// Choosing, adding and deleting orders.
import widgets/toasts
import ./creation { Creation, Plan }
import ./design { Design }
import ./entry { book_room }
import ./game
import ./library
import ./orders { orders }
import ./saves

// Choosing the order that's already open does nothing at all. Unlike `choose_own`, it doesn't even
// count as the last choice, so the page may next open at one that another tab chose before.
pub fn choose_caterers(number: Int) {
  if number == game.order_number { return }
  game.open(:caterers(number))
  saves.set_last_open(orders[number].id)
}

// Choosing the order that's already open disturbs no play, but it does count as the last choice.
pub fn choose_own(id: Str) {
  listing = library.find(id) else return
  if id != game.bench.job.order.id { game.open(:own(listing.creation)) }
  saves.set_last_open(id)
}

// Adds the order to the book and opens it. Returns false if there's no room.
pub fn adopt(creation: Creation) -> Bool {
  if not library.add(creation) {
    toasts.show(
      "The book has room for only {book_room} of your orders. Delete one first.",
      kind: :warning,
      duration: 10s,
    )
    return false
  }

  choose_own(creation.order.id)
  true
}

// Returns false if there's no room.
pub fn start_draft() -> Bool {
  design = game.own?.plan.design else Design(game.bench.job.order)
  plan = Plan { title: game.bench.job.order.title, design }
  adopt(Creation(library.new_id(), plan) catch _ { panic("the open order breaks the rules") })
}

pub fn delete_own(id: Str) {
  library.delete(id)
  if id == game.bench.job.order.id { return choose_caterers(0) }

  // It may have been open in another tab.
  if saves.is_last_open(id) { saves.set_last_open(orders[0].id) }
}
