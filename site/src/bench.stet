// The open order, and all that a tab holds about it until another is opened.
import ./carving { Obstacle }
import ./creation { Creation }
import ./job { Job }
import ./slice { Shift, Slice }
import ./source { Source }
import ./tub { Tub }

pub type Bench {
  pub readonly source: Source,
  pub readonly job: Job,
  pub tub: Tub,
  pub is_designing: Bool,
  hint_count: Int = 0,
  // The slice that the player has picked, if they have.
  chosen_slice: Int? = none,
  // What Fresh block threw away, for as long as Undo would bring it back.
  discarded: Job? = none,
}

// Every order opens this way, both when the page starts and later.
pub fn Bench.new(take source: Source, take job: Job) -> Bench {
  Bench {
    tub: job.opening_tub(),
    is_designing: source.is_draft() and job.carving.slices.is_empty(),
    source,
    job,
  }
}

// The position of the slice that a shift would move. It's the newest unless the player has chosen.
pub fn Bench.picked(self) -> Int? {
  count = @job.carving.slices.size
  if count == 0 { none } else { @chosen_slice else (count - 1) }
}

pub fn Bench.can_undo(self) -> Bool { @discarded is not none or not @job.carving.slices.is_empty() }
pub fn Bench.hints(self) -> List<Slice> { @job.order.solution[..@hint_count] }

// Every move that adds or takes away slices ends here, since that ends a pick and an offer of Undo.
fn Bench.replace_job(edit self, take job: Job, take discarded: Job? = none) {
  @job = job
  @chosen_slice = none
  @discarded = discarded
}

pub fn Bench.cut(edit self, stroke: Slice) {
  var job = @job
  job.cut(stroke)
  @replace_job(job)
}

pub fn Bench.undo(edit self) {
  var job = @job
  job.undo()
  @replace_job(@discarded else job)
}

pub fn Bench.start_over(edit self) { @replace_job(Job(@job.order), discarded: @job) }

pub fn Bench.pick(edit self, position: Int) { @chosen_slice = position }

pub fn Bench.shift(edit self, way: Shift) {
  position = @picked() else fail Obstacle.no_slice
  @job.shift(position, way)
}

pub fn Bench.judge(edit self) { @job.judge(@tub) }

// Shows one more of the solution's slices, or hides them once they all show.
pub fn Bench.next_hint(edit self) {
  @hint_count = (@hint_count + 1) % (@job.order.solution.size + 1)
}

// Puts a changed or finished draft in place of the open one. Only a new design costs the carving.
pub fn Bench.revise(edit self, take revised: Creation) {
  :own(earlier) = @source else panic("the caterer's orders can't be changed")
  order = revised.order
  if revised.plan.design == earlier.plan.design {
    @job.relabel(order.title, order.solution)
    if edit @discarded is some(spare) { spare.relabel(order.title, order.solution) }
  } else {
    loses_tub = earlier.order.tubs.has(@tub) and not order.tubs.has(@tub)
    @replace_job(Job(order))
    if loses_tub { @tub = @job.opening_tub() }
  }

  @source = :own(revised)
}
