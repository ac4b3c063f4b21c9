// The carvings of the caterer's orders, as the browser keeps them. Each has its own key, because two
// tabs that write one key at the same moment can lose a change.
import json
import ./job { Job }
import ./orders { Order }
import ./saved_carving { SavedCarving, read_saved_carving }
import ./store

fn key_of(order: Order) -> Text { "carving/{order.id}" }

fn carving_of(order: Order) -> SavedCarving? { read_saved_carving(try store.newest(key_of(order))) }

pub fn fetch(order: Order) -> Job { carving_of(order)?.resume(order) else Job(order) }

// Whether another tab has saved different slices for the job's order.
pub fn is_behind(job: Job) -> Bool {
  carving_of(job.order) is some(saved) and not saved.has_slices_of(job)
}

pub fn put(job: Job) { store.write(key_of(job.order), :carving, json.encode(SavedCarving(job))) }
