// Saving the open order's work, and catching up with what other tabs have done to it.
import storage
import widgets/toasts
import ./game
import ./library
import ./saves

live other_tabs = storage.watch(library.prefix, on.outside_change: catch_up())

// This replaces what another tab may have saved, so it's only for a change that the player made.
pub fn keep_job() {
  if saves.put(game.bench.source, game.bench.job) {
    saves.set_last_open(game.bench.job.order.id)
  } else {
    catch_up()
  }
}

// A drop is no reason to lose another tab's work, so there its pass goes unsaved.
pub fn keep_pass() {
  if saves.is_behind(game.bench.source, game.bench.job) {
    saves.set_last_open(game.bench.job.order.id)
  } else {
    keep_job()
  }
}

// Leaves an order that another tab has deleted, or a draft that it has finished. That isn't the
// player's choice, so it doesn't change which order was last open.
fn catch_up() {
  if not saves.is_outdated(game.bench.source) { return }
  if library.find(game.bench.job.order.id) is some(listing) {
    game.open(:own(listing.creation))
    toasts.show("That draft was finished in another tab.")
  } else {
    game.open(:caterers(0))
    toasts.show("That order was deleted in another tab.")
  }
}
