// The state of play, and the moves that change it.
import storage
import widgets/toasts
import ./carving { Carving, Obstacle, Refusal }
import ./creation { Creation, Lack, Plan, lacks }
import ./design { Design }
import ./drop { Drop, Frame }
import ./effects
import ./entry { book_room }
import ./forecast { Forecast }
import ./hull { Hull }
import ./job { Job }
import ./library
import ./orders { orders }
import ./saves
import ./scores
import ./showing { Showing, all_showings }
import ./slice { Point, Shift, Slice }
import ./snap { snapped }
import ./source { Source }
import ./survey { Survey }
import ./tub { Tub }
import ./workshop

// A shorter drag is a slip of the hand. So dragging back to the start calls off a slice.
const shortest_drag = 14.0

// The keyboard's blade starts this far from the middle of the block, and stays inside the ring.
const first_distance = 60
const most_distance = 140

pub type Phase =
  | idle
  | refused(Refusal)
  | dragging(pointer: Int, line: Slice)
  | steering(bearing: Int, distance: Int)
  | dropping(Drop)
  | landed(Drop)

var source = saves.first_source()

// This is none while one of the caterer's orders is open, and `order_number` is none otherwise.
pub live own = @source.creation()
pub live order_number = @source.number()
pub live is_draft = @source.is_draft()

pub var job = saves.fetch(@source)
pub var tub = @job.opening_tub()
pub var is_designing = @is_draft and @job.carving.slices.is_empty()
pub var phase = Phase.idle
var seconds_in_tub = 0.0
var hint_count = 0

// The position of the slice that a shift would move. It's the newest unless the player has chosen.
var chosen_slice: Int? = none
live slice_count = @job.carving.slices.size
pub live picked: Int? = if @slice_count == 0 { none } else { @chosen_slice else (@slice_count - 1) }

// Why a shift has just been refused. This isn't a phase, because a drop plays on through it.
pub var obstacle: Obstacle? = none

// What Fresh block threw away, for as long as Undo would bring it back.
var discarded: Job? = none
pub live can_undo = @discarded is not none or not @job.carving.slices.is_empty()

// What keeps the open draft from being finished.
pub live lacking: List<Lack> = if @is_draft { lacks(@job) } else { [] }

pub live hints: List<Slice> = @job.order.solution[..@hint_count]

pub live is_newcomer = @order_number == 0
  and scores.progress.total() == 0
  and @job.carving.slices.is_empty()
  and @blade is none
  and @hints.is_empty()

// This is none while the block hangs over the tub.
pub live frame = frame_in(@phase, @seconds_in_tub)
pub live is_in_tub = @frame is not none
pub live has_just_passed = @phase is :landed(_) and @job.has_passed(@tub)
pub live has_just_served = @has_just_passed and @job.is_served()

// The line that the player is aiming along, and what the carving would be after that slice.
pub live blade = blade_in(@phase, @hints, @job.carving)

pub live preview = if @is_designing and workshop.preview is some(draft) {
  Carving(draft.order.block, draft.order.cuts)
} else {
  tried(@job.carving, @blade)
}

// The ring follows the preview, so the player sees what a slice would do before paying for it.
pub live survey = Survey(Hull(@preview, @tub))
pub live forecast = Forecast(@preview.block.cherry, @survey)

pub live other_tubs =
  @job.order.tubs.filter(it => it != @tub).map(it => (it, showings_in(@preview, it)))

live other_tabs = storage.watch(library.prefix, on.outside_change: catch_up())

fn showings_in(carving: Carving, other: Tub) -> List<Showing> {
  all_showings(carving.block.cherry, Survey(Hull(carving, other)))
}

fn frame_in(now: Phase, seconds: F64) -> Frame? {
  match now {
    :dropping(drop) => drop.frame_at(seconds)
    :landed(drop) => drop.frames.last()
    else => none
  }
}

fn blade_in(now: Phase, marks: [Slice], carving: Carving) -> Slice? {
  match now {
    :steering(bearing, distance) => Slice.at(bearing, distance)
    :dragging(_, line) if line.length() >= shortest_drag => snapped(line, marks, carving)
    else => none
  }
}

fn tried(take carving: Carving, line: Slice?) -> Carving {
  if line is some(stroke) {
    carving.cut(stroke) catch _ {}
  }

  carving
}

fn enter(take next: Phase) {
  @phase = next
  @obstacle = none
}

// This replaces what another tab may have saved, so it's only for a change that the player made.
fn keep_job() {
  if saves.put(@source, @job) { saves.set_last_open(@job.order.id) } else { catch_up() }
}

// A drop is no reason to lose another tab's work, so there its pass goes unsaved.
fn keep_pass() {
  if saves.is_behind(@source, @job) { saves.set_last_open(@job.order.id) } else { keep_job() }
}

// Leaves an order that another tab has deleted, or a draft that it has finished. That isn't the
// player's choice, so it doesn't change which order was last open.
fn catch_up() {
  if not saves.is_outdated(@source) { return }
  if library.find(@job.order.id) is some(listing) {
    begin(:own(listing.creation))
    toasts.show("That draft was finished in another tab.")
  } else {
    begin(:caterers(0))
    toasts.show("That order was deleted in another tab.")
  }
}

pub fn begin_drag(pointer: Int, at: Point) {
  if @is_designing { return workshop.begin_drag(pointer, at) }
  if @is_in_tub { return }

  // A finger doesn't take the blade from the mouse, nor the mouse from a finger.
  if @phase is :dragging(holder, _) and holder != pointer { return }
  enter(:dragging(pointer, Slice { from: at, to: at }))
}

pub fn move_drag(pointer: Int, to: Point) {
  workshop.move_drag(pointer, to)
  if @phase is :dragging(holder, line) and holder == pointer {
    enter(:dragging(pointer, Slice { from: line.from, to }))
  }
}

pub fn end_drag(pointer: Int) {
  workshop.end_drag(pointer)
  if @phase is :dragging(holder, _) and holder == pointer { cut() }
}

pub fn steer(swing: Int, slide: Int) {
  match @phase {
    :idle | :refused(_) => enter(:steering(0, first_distance))
    :steering(bearing, distance) =>
      enter(:steering(bearing + swing, (distance + slide).clamp(-most_distance, most_distance)))
    else => return
  }
}

pub fn put_down_blade() {
  if workshop.grip is not none { workshop.reset() }
  if @phase is :dragging(_, _) | :steering(_, _) { enter(:idle) }
}

pub fn cut() {
  line = @blade
  enter(:idle)
  stroke = line else return
  offcut = @job.carving.offcut(stroke)
  @job.cut(stroke) catch reason {
    enter(:refused(reason))
    effects.refused()
    return
  }

  @discarded = none
  @chosen_slice = none
  keep_job()
  effects.sliced(offcut)
}

pub fn pick(position: Int) {
  @chosen_slice = position
  @obstacle = none
}

pub fn shift(way: Shift) {
  position = @picked else return refuse_shift(:no_slice)
  @job.shift(position, way) catch why { return refuse_shift(why) }
  keep_job()
  enter(:idle)
}

fn refuse_shift(why: Obstacle) {
  @obstacle = why
  effects.refused()
}

pub fn undo() {
  if not @can_undo { return }
  if @discarded.take() is some(earlier) { @job = earlier } else { @job.undo() }
  @chosen_slice = none
  keep_job()
  enter(:idle)
}

pub fn start_over() {
  @discarded = @job
  @job = Job(@job.order)
  @chosen_slice = none
  keep_job()
  enter(:idle)
}

// Shows one more of the solution's slices, or hides them once they all show.
pub fn next_hint() {
  @hint_count = (@hint_count + 1) % (@job.order.solution.size + 1)
  if @phase is not :dropping(_) { enter(:idle) }
}

fn begin(take opened: Source) {
  @hint_count = 0
  @discarded = none
  @chosen_slice = none
  @source = opened
  @job = saves.fetch(@source)
  @tub = @job.opening_tub()
  enter(:idle)
  @is_designing = @is_draft and @job.carving.slices.is_empty()
  workshop.reset()
}

pub fn open_order(number: Int) {
  begin(:caterers(number))
  saves.set_last_open(@job.order.id)
}

// Choosing the order that's already open isn't a change of order, so it disturbs nothing.
pub fn open_own(id: Str) {
  listing = library.find(id) else return
  if id != @job.order.id { begin(:own(listing.creation)) }
  saves.set_last_open(@job.order.id)
}

// Adds the order to the book and opens it. Returns false if there's no room.
pub fn adopt(creation: Creation) -> Bool {
  if not library.add(creation) {
    toasts.show(
      "The book has room for only {book_room} of your orders. Delete one first.",
      kind: :warning,
      duration: 10s,
    )
    return false
  }

  open_own(creation.order.id)
  true
}

// Returns false if there's no room.
pub fn start_draft() -> Bool {
  design = @own?.plan.design else Design(@job.order)
  plan = Plan { title: @job.order.title, design }
  adopt(Creation(library.new_id(), plan) catch _ { panic("the open order breaks the rules") })
}

// This doesn't call off a drop that's playing, but skips to its end.
pub fn design() {
  land()
  enter(:idle)
  @is_designing = @is_draft
}

pub fn carve() {
  @is_designing = false

  // The press that leaves a field may have come here, and taken the field's refusal off the page.
  if workshop.refusal is some((section, objection)) and section != :canvas {
    toasts.show("That change wasn't made. {objection.reason()}")
  }

  workshop.reset()
}

// Puts a changed draft in place of the open one.
pub fn revise(take draft: Creation) {
  earlier = @own?.plan else return
  if draft.plan == earlier { return }
  if draft.plan.design == earlier.design {
    @job.relabel(draft.order.title, [])
    if edit @discarded is some(spare) { spare.relabel(draft.order.title, []) }
  } else {
    @job = Job(draft.order)
    @discarded = none
    @chosen_slice = none
    if earlier.design.tubs.has(@tub) and not @job.order.tubs.has(@tub) { @tub = @job.opening_tub() }
  }

  @source = :own(draft)
  keep_job()
}

pub fn finish() {
  var creation = @own else return
  if not @is_draft or not @lacking.is_empty() { return }
  creation.finish(@job) catch _ {
    panic("a carving that earned three stars didn't earn them again")
  }

  @job.relabel(creation.order.title, creation.order.solution)
  @source = :own(creation)
  carve()
  keep_job()
}

pub fn delete_own(id: Str) {
  library.delete(id)
  if id == @job.order.id { return open_order(0) }

  // It may have been open in another tab.
  if saves.is_last_open(id) { saves.set_last_open(orders[0].id) }
}

pub fn choose_tub(chosen: Tub) {
  if chosen == @tub and @phase is :dropping(_) { return }
  @tub = chosen
  enter(:idle)
}

pub fn drop_in() {
  if @is_in_tub { return }

  // A slice that's only being aimed must not go into the tub.
  enter(:dropping(Drop(Survey(Hull(@job.carving, @tub)))))
  @seconds_in_tub = 0.0
}

pub fn advance(seconds: F64) {
  if @phase is not :dropping(_) { return }
  was_wet = is_wet()
  @seconds_in_tub += seconds
  if is_wet() and not was_wet { effects.splashed() }
  if @frame is none { land() }
}

fn is_wet() -> Bool {
  @frame is some(now) and @survey.hull.lift(now.pose).displaced > 0.0
}

pub fn land() {
  :dropping(drop) = @phase else return
  enter(:landed(drop))
  had_passed = @job.has_passed(@tub)
  @job.judge(@tub)
  if @has_just_passed and not had_passed { keep_pass() }
  if not @has_just_served { return }
  saves.record_stars(@source, @job)
  effects.served()
}

pub fn lift_out() { enter(:idle) }
