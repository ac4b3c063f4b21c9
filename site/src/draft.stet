// What's saved of a job, and how the job is got back from that.
import json { Json }
import ./job { Job }
import ./orders { Order }
import ./slice { Slice }
import ./tub { Tub }

// A save may hold anything. So a draft has only the player's moves, which are made again under the
// usual rules.
pub data Draft { slices: List<Slice> = [], passes: List<Tub> = [] }
pub Draft is Json { is_saved = true }

pub fn Draft.new(job: Job) -> Draft {
  Draft { slices: job.carving.slices, passes: job.passes.map(pass => pass.tub) }
}

// This gives a fresh block if any of the slices is refused.
pub fn Draft.resume(self, order: Order) -> Job {
  var job = Job(order)
  for slice in @slices {
    job.cut(slice) catch _ { return Job(order) }
  }

  for tub in @passes { job.judge(tub) }

  job
}

// A pass that can't be read costs only itself, but a slice costs the whole carving.
pub fn read_draft(text: Str) -> Draft? {
  lenient = json.Options { allow_duplicates: true, keep_deeper_raw: true }
  save = json.parse_with(text, lenient) catch _ { return none }
  slices = save.at("slices").decode<List<Slice>>() catch _ { return none }
  var passes = List<Tub>()
  for entry in save.at("passes").as_list() else json.no_items {
    tub = entry.decode<Tub>() catch _ { continue }

    // Judging a pass takes a whole drop, so a save mustn't be able to ask for thousands.
    if not passes.has(tub) { passes.push(tub) }
  }

  Draft { slices, passes }
}
