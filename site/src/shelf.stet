// Where the browser keeps each order's carving, and the player's own orders. They have a key each,
// because two tabs that write one key at the same moment can lose a change.
import json
import ./draft { Draft, read_draft }
import ./job { Job }
import ./orders { Order }
import ./waiting { Write }

// The writes that the browser has refused, by key. Each later save tries them again.
var unsaved = Map<Text, Write>()
pub live has_failed = not @unsaved.is_empty()

fn key_of(order: Order) -> Text { "carving/{order.id}" }

fn draft_of(order: Order) -> Draft? { read_draft(try newest(key_of(order))) }

pub fn fetch(order: Order) -> Job { draft_of(order)?.resume(order) else Job(order) }

// Whether another tab has saved different slices for the job's order.
pub fn is_behind(job: Job) -> Bool {
  draft_of(job.order) is some(draft) and not draft.has_slices_of(job)
}

pub fn newest(key: Str) -> Text? {
  stored = Storage.get(:local, key)
  if @unsaved.get(key) is some(write) { write.applied_to(stored) } else { stored }
}

// These are sorted, and include those that haven't been saved yet.
pub fn keys(prefix: Str) -> List<Text> {
  waiting = @unsaved.keys().filter(key => Storage.get(:local, key) is none)
  (Storage.keys(:local) + waiting).filter(key => key.starts_with(prefix)).sorted()
}

pub fn put(job: Job) { write(key_of(job.order), json.encode(Draft(job))) }

pub fn write(own_key: Str, take text: Text?) {
  @unsaved[own_key] = Write { text, replaces: Storage.get(:local, own_key) }
  for key in @unsaved.keys() {
    wanted = newest(key)
    if wanted == Storage.get(:local, key) or Storage.set(:local, key, wanted) {
      _ = @unsaved.swap_remove(key)
    }
  }
}
