// The best result for each order, by its id. This is what the browser saves.
import json { Json }
import ./job { Stars }
import ./lenient
import ./orders { orders }

pub data Progress { best: Map<Text, Stars> = Map() }
pub Progress is Json

// A bad entry costs only itself. This is none if the text can't be read at all.
pub fn read_progress(text: Str) -> Progress? {
  json.decode_saved<Progress>(text) catch _ { return salvage(text) }
}

fn salvage(text: Str) -> Progress? {
  save = try lenient.parse(text)
  var progress = Progress {}
  for entry in try save.at("best").as_object() {
    stars = entry.value.decode<Stars>() catch _ { continue }
    progress.record(entry.name, stars)
  }

  progress
}

pub fn Progress.stars(self, id: Str) -> Stars { @best.get(id) else 0 }
pub fn Progress.total(self) -> Int { orders.sum(order => Int(@stars(order.id))) }

pub fn Progress.record(edit self, id: Str, earned: Stars) {
  claim @stars(id) == max(old @stars(id), earned)
  claim every other, stars in old @best { @stars(other) >= stars }
  claim every other: Text { other == id or @best.get(other) == (old @best).get(other) }

  if earned > @stars(id) { @best[id] = earned }
}

// Each order gets the better of its two results.
pub fn Progress.merged(self, other: Progress) -> Progress {
  claim every id: Text { result.stars(id) == max(@stars(id), other.stars(id)) }

  var both = self
  for id, earned in other.best { both.record(id, earned) }

  both
}

pub fn Progress.first_unserved(self) -> Int? { orders.find_where(order => @stars(order.id) == 0) }
