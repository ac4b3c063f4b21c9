// Saving and reading the work on an order, whether it's the caterer's or the player's. Each has its
// own key, because two tabs that write one key at the same moment can lose a change.
import json
import storage
import ./creation { Plan }
import ./entry { Entry, read_entry }
import ./job { Job }
import ./library
import ./orders { Order, orders }
import ./saved_carving { SavedCarving, read_saved_carving }
import ./scores
import ./source { Source }
import ./store

// The id of the order that was last chosen or worked on. It's saved at each change, when a notice
// of failure would keep covering a phone's buttons.
live last_open = storage.slot("order", "", shows_notice: false)

pub fn set_last_open(id: Str) { @last_open.set(id) }
pub fn is_last_open(id: Str) -> Bool { @last_open.value == id }

// The order that the page opens at.
pub fn first_source() -> Source {
  id = @last_open.value
  if library.find(id) is some(listing) { return :own(listing.creation) }
  :caterers(orders.find_where(order => order.id == id) else scores.progress.first_unserved() else 0)
}

// The caterer's orders have no plan, since the player can't change them.
data Work { plan: Plan?, carving: SavedCarving }

fn carving_key(order: Order) -> Text { "carving/{order.id}" }

fn saved_work(source: Source) -> Work? {
  match source {
    :caterers(_) => {
      text = try store.newest(carving_key(source.order()))
      Work { plan: none, carving: try read_saved_carving(text) }
    }
    :own(creation) => {
      entry = try library.entry_at(creation.order.id)
      Work { plan: entry.plan, carving: entry.carving }
    }
  }
}

pub fn fetch(source: Source) -> Job {
  saved_work(source)?.carving.resume(source.order()) else Job(source.order())
}

// Whether another tab has deleted the order, or finished the draft that this one has.
pub fn is_outdated(source: Source) -> Bool {
  :own(creation) = source else return false
  text = store.newest(creation.order.id) else return true
  read_entry(text) is some(entry) and not entry.accepts(creation.plan)
}

// Whether another tab has saved a different title, design or slices, for an order that isn't
// outdated.
pub fn is_behind(source: Source, job: Job) -> Bool {
  work = saved_work(source) else return false
  is_same = work.plan == source.creation()?.plan and work.carving.has_slices_of(job)
  not is_same and not is_outdated(source)
}

// Returns false, and saves nothing, if the order is outdated.
pub fn put(source: Source, job: Job) -> Bool {
  if is_outdated(source) { return false }
  match source {
    :caterers(_) => store.write(carving_key(job.order), :carving, json.encode(SavedCarving(job)))
    :own(creation) => {
      var entry = library.entry_at(job.order.id) else Entry { plan: creation.plan }
      entry.update(creation.plan, SavedCarving(job))
      library.save(job.order.id, entry)
    }
  }

  true
}

// Keeps the job's stars if they're the order's best. This leaves the saved carving alone, since it
// may be another tab's.
pub fn record_stars(source: Source, job: Job) {
  :own(creation) = source else return scores.record(job.order.id, job.stars())
  var entry = library.entry_at(job.order.id) else return
  best = entry.stars
  if entry.plan == creation.plan { entry.record(job.stars()) }
  if entry.stars > best { library.save(job.order.id, entry) }
}
