// Where the browser keeps each order's carving. They have a key each, because two tabs that write
// one key at the same moment can lose a change.
import json
import ./draft { Draft, read_draft }
import ./job { Job }
import ./orders { Order }

// `replaces` is what its key held when the carving was changed.
data Write { text: Text, replaces: Text? }

// The writes that the browser has refused, by key. Each later save tries them again.
var unsaved = Map<Text, Write>()
pub live has_failed = not @unsaved.is_empty()

fn key_of(order: Order) -> Text { "carving/{order.id}" }

pub fn fetch(order: Order) -> Job {
  text = newest(key_of(order)) else return Job(order)
  read_draft(text)?.resume(order) else Job(order)
}

fn newest(key: Str) -> Text? {
  if @unsaved.get(key) is some(write) and not is_overtaken(key, write) { return write.text }
  Storage.get(:local, key)
}

// Whether another tab has saved a later change.
fn is_overtaken(key: Str, write: Write) -> Bool { Storage.get(:local, key) != write.replaces }

pub fn put(job: Job) {
  own_key = key_of(job.order)
  @unsaved[own_key] = Write {
    text: json.encode(Draft(job)),
    replaces: Storage.get(:local, own_key),
  }

  for key, write in copy @unsaved {
    if is_overtaken(key, write) or Storage.set(:local, key, write.text) {
      _ = @unsaved.swap_remove(key)
    }
  }
}
