// What's saved of a job, and how the job is got back from that.
import json { Json }
import ./carving { is_accepted_again, touches_cherry }
import ./job { Job, lands_as }
import ./lenient
import ./orders { Order }
import ./slice { Slice }
import ./tub { Tub }

// A save may hold anything. So this has only the player's moves, which are made again under the
// usual rules.
pub data SavedCarving { slices: List<Slice> = [], passes: List<Tub> = [] }
pub SavedCarving is Json { is_saved = true }

pub fn SavedCarving.new(job: Job) -> SavedCarving {
  SavedCarving { slices: job.carving.slices, passes: job.passes.map(pass => pass.tub) }
}

// This gives a fresh block if any of the slices is refused.
pub fn SavedCarving.resume(self, order: Order) -> Job {
  // Whatever a save holds, it gives no extra cut, no slice that touches the cherry and no free
  // pass.
  claim identical(result.order, order)
  claim result.carving.cuts_left + result.carving.slices.size == order.cuts
  claim every slice in result.carving.slices { not touches_cherry(slice, order.block.cherry) }
  claim every pass in result.passes {
    @passes.has(pass.tub)
      and lands_as(result.carving, pass.tub, pass.showing)
      and pass.showing.passes()
  }

  // A carving is never kept in part.
  claim result.carving.slices.size == @slices.size or identical(result, Job(order))

  // Any job comes back just as it was left.
  claim every left: Job {
    if is_save_of(self, order, left) { identical(result, left) }
  }

  var job = Job(order)
  for at, slice in @slices {
    invariant every left: Job {
      if is_save_of(self, order, left) { job.carving.slices == @slices[..at] }
    }

    prove every left: Job {
      if is_save_of(self, order, left) { job.carving.refusal(slice) is none }
    } by {
      is_accepted_again(left.carving, job.carving, at)
    }

    job.cut(slice) catch _ { return Job(order) }
  }

  for at, tub in @passes {
    invariant every left: Job {
      if is_save_of(self, order, left) {
        identical(job.carving, left.carving) and identical(job.passes[..], left.passes[..at])
      }
    }

    job.judge(tub)
  }

  job
}

// Whether this comes back with the job's slices, whatever its passes.
pub fn SavedCarving.has_slices_of(self, job: Job) -> Bool {
  SavedCarving { slices: @slices }.resume(job.order).carving.slices == job.carving.slices
}

spec fn is_save_of(saved: SavedCarving, order: Order, job: Job) -> Bool {
  identical(job.order, order) and saved == SavedCarving(job)
}

// A pass that can't be read costs only itself, but a slice costs the whole carving.
pub fn read_saved_carving(text: Str) -> SavedCarving? {
  save = try lenient.parse(text)
  slices = save.at("slices").decode<List<Slice>>() catch _ { return none }
  var passes = List<Tub>()
  for entry in save.at("passes").as_list() else json.no_items {
    tub = entry.decode<Tub>() catch _ { continue }

    // Judging a pass takes a whole drop, so a save mustn't be able to ask for thousands.
    if not passes.has(tub) { passes.push(tub) }
  }

  SavedCarving { slices, passes }
}
