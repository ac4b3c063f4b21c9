// Where the browser keeps the score, each order's carving, and the player's own orders. Each order
// has its own key, because two tabs that write one key at the same moment can lose a change.
import json
import storage
import ./job { Job }
import ./orders { Order }
import ./progress { Progress, read_progress }
import ./saved_carving { SavedCarving, read_saved_carving }
import ./waiting { Kind, Write }

const score_key = "progress"

// The writes that the browser has refused, by key. Each later save tries them again.
var unsaved = Map<Text, Write>()
pub live has_failed = not @unsaved.is_empty() or @score.has_failed

// The card warns of a failure, so there's no need for a notice that would cover a phone's buttons.
live score = storage.slot(score_key, Progress {}, from_text: read_progress, shows_notice: false)
pub live progress = @score.value
live other_tabs = storage.watch(score_key, on.outside_change: retry_stars())

fn key_of(order: Order) -> Text { "carving/{order.id}" }

fn carving_of(order: Order) -> SavedCarving? { read_saved_carving(try newest(key_of(order))) }

pub fn fetch(order: Order) -> Job { carving_of(order)?.resume(order) else Job(order) }

// Whether another tab has saved different slices for the job's order.
pub fn is_behind(job: Job) -> Bool {
  carving_of(job.order) is some(saved) and not saved.has_slices_of(job)
}

pub fn newest(key: Str) -> Text? {
  stored = Storage.get(:local, key)
  if @unsaved.get(key) is some(write) { write.applied_to(stored) } else { stored }
}

// These are sorted, and include those that haven't been saved yet.
pub fn keys(prefix: Str) -> List<Text> {
  waiting = @unsaved.keys().filter(key => Storage.get(:local, key) is none)
  (Storage.keys(:local) + waiting).filter(key => key.starts_with(prefix)).sorted()
}

pub fn put(job: Job) { write(key_of(job.order), :carving, json.encode(SavedCarving(job))) }

pub fn write(own_key: Str, kind: Kind, take text: Text?) {
  @unsaved[own_key] = Write { kind, text, replaces: Storage.get(:local, own_key) }
  for key in @unsaved.keys() {
    wanted = newest(key)
    if wanted == Storage.get(:local, key) or Storage.set(:local, key, wanted) {
      _ = @unsaved.swap_remove(key)
    }
  }

  retry_stars()
}

pub fn record(job: Job) {
  (id, stars) = (copy job.order.id, job.stars())
  @score.change(it => it.record(id, stars))
  retry_stars()
}

// A slot that has failed holds on to its own value, and doesn't take in another tab's. So this
// merges the two.
fn retry_stars() {
  if not @score.has_failed { return }
  stored = read_progress(Storage.get(:local, score_key) else "") else Progress {}
  @score.set(stored.merged(@progress))
}
