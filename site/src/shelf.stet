// Where the browser keeps each order's carving. They have a key each, because two tabs that write
// one key at the same moment can lose a change.
import json
import ./draft { Draft, read_draft }
import ./job { Job }
import ./orders { Order }

fn key_of(order: Order) -> Text { "carving/{order.id}" }

pub fn fetch(order: Order) -> Job {
  text = Storage.get(:local, key_of(order)) else return Job(order)
  read_draft(text)?.resume(order) else Job(order)
}

pub fn put(job: Job) {
  _ = Storage.set(:local, key_of(job.order), json.encode(Draft(job)))
}
