// The state of play, and the moves that change it.
import storage
import widgets/toasts
import ./bench { Bench }
import ./carving { Carving, Obstacle, Refusal }
import ./change { Objection, Section }
import ./drop { Drop }
import ./effects
import ./grip { Grip }
import ./library
import ./saves
import ./scores
import ./slice { Shift, Slice }
import ./snap { snapped }
import ./source { Source }
import ./tub { Tub }

// A shorter drag is a slip of the hand. So dragging back to the start calls off a slice.
const shortest_drag = 14.0

// The keyboard's blade starts this far from the middle of the block, and stays inside the ring.
const first_distance = 60
const most_distance = 140

// A drag draws a line for the blade, or in Design moves a thing in the ice.
pub type Held = blade(Slice) | thing(Grip)

pub type Phase =
  | idle
  | refused(Refusal)
  | dragging(pointer: Int, held: Held)
  | steering(bearing: Int, distance: Int)
  | dropping(Drop)
  | landed(Drop)

var bench = opened(saves.first_source())

pub live source = @bench.source
pub live job = @bench.job
pub live tub = @bench.tub
pub live is_designing = @bench.is_designing
pub live picked = @bench.picked()
pub live can_undo = @bench.can_undo()
pub live hints = @bench.hints()

// This is none while one of the caterer's orders is open, and `order_number` is none otherwise.
pub live own = @source.creation()
pub live order_number = @source.number()
pub live is_draft = @source.is_draft()

pub var phase = Phase.idle
pub live grip: Grip? = if @phase is :dragging(_, :thing(grip)) { grip } else { none }

// Why a shift has just been refused. This isn't a phase, because a drop plays on through it.
pub var obstacle: Obstacle? = none

// Why a change to the draft has just been refused. A drag goes on through that.
pub var objection: (Section, Objection)? = none

pub live is_newcomer = @order_number == 0
  and scores.progress.total() == 0
  and @job.carving.slices.is_empty()
  and @blade is none
  and @hints.is_empty()

// The line that the player is aiming along, and what the carving would be after that slice.
pub live blade = blade_in(@phase, @hints, @job.carving)

live other_tabs = storage.watch(library.prefix, on.outside_change: catch_up())

fn opened(source: Source) -> Bench { Bench(source, saves.fetch(source)) }

fn blade_in(now: Phase, marks: [Slice], carving: Carving) -> Slice? {
  match now {
    :steering(bearing, distance) => Slice.at(bearing, distance)
    :dragging(_, :blade(line)) if line.length() >= shortest_drag => snapped(line, marks, carving)
    else => none
  }
}

pub fn change<E>(make: fn(edit Bench) fails E) fails E { make(edit @bench) }

pub fn enter(take next: Phase) {
  @phase = next
  @obstacle = none
}

pub fn set_objection(take objection: (Section, Objection)?) { @objection = objection }

// This replaces what another tab may have saved, so it's only for a change that the player made.
pub fn keep_job() {
  if saves.put(@source, @job) { saves.set_last_open(@job.order.id) } else { catch_up() }
}

// A drop is no reason to lose another tab's work, so there its pass goes unsaved.
pub fn keep_pass() {
  if saves.is_behind(@source, @job) { saves.set_last_open(@job.order.id) } else { keep_job() }
}

// Leaves an order that another tab has deleted, or a draft that it has finished. That isn't the
// player's choice, so it doesn't change which order was last open.
fn catch_up() {
  if not saves.is_outdated(@source) { return }
  if library.find(@job.order.id) is some(listing) {
    open(:own(listing.creation))
    toasts.show("That draft was finished in another tab.")
  } else {
    open(:caterers(0))
    toasts.show("That order was deleted in another tab.")
  }
}

pub fn steer(swing: Int, slide: Int) {
  match @phase {
    :idle | :refused(_) => enter(:steering(0, first_distance))
    :steering(bearing, distance) =>
      enter(:steering(bearing + swing, (distance + slide).clamp(-most_distance, most_distance)))
    else => return
  }
}

pub fn cut() {
  line = @blade
  enter(:idle)
  stroke = line else return
  offcut = @job.carving.offcut(stroke)
  @bench.cut(stroke) catch reason {
    enter(:refused(reason))
    effects.refused()
    return
  }

  keep_job()
  effects.sliced(offcut)
}

pub fn pick(position: Int) {
  @bench.pick(position)
  @obstacle = none
}

pub fn shift(way: Shift) {
  @bench.shift(way) catch why { return refuse_shift(why) }
  keep_job()
  enter(:idle)
}

fn refuse_shift(why: Obstacle) {
  @obstacle = why
  effects.refused()
}

pub fn undo() {
  if not @can_undo { return }
  @bench.undo()
  keep_job()
  enter(:idle)
}

pub fn start_over() {
  @bench.start_over()
  keep_job()
  enter(:idle)
}

pub fn next_hint() {
  @bench.next_hint()
  if @phase is not :dropping(_) { enter(:idle) }
}

pub fn open(source: Source) {
  @bench = opened(source)
  enter(:idle)
  @objection = none
}

pub fn choose_tub(chosen: Tub) {
  if chosen == @tub and @phase is :dropping(_) { return }
  @bench.tub = chosen

  // In Design, a drag goes on over the new tub.
  if not @is_designing { enter(:idle) }
}
