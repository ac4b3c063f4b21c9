// The best stars of the caterer's orders, as the browser keeps them.
import storage
import ./job { Stars }
import ./progress { Progress, read_progress }

const score_key = "progress"

// The card warns of a failure, so there's no need for a notice that would cover a phone's buttons.
live score = storage.slot(score_key, Progress {}, from_text: read_progress, shows_notice: false)
pub live progress = @score.value
pub live has_failed = @score.has_failed
live other_tabs = storage.watch(score_key, on.outside_change: retry())

pub fn record(id: Str, stars: Stars) {
  @score.change(it => it.record(id, stars))
  retry()
}

// A slot that has failed holds on to its own value, and doesn't take in another tab's. So this
// merges the two.
pub fn retry() {
  if not @score.has_failed { return }
  stored = read_progress(Storage.get(:local, score_key) else "") else Progress {}
  @score.set(stored.merged(@progress))
}
