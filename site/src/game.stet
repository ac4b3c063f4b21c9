// The state of play: the open order, and what the player is in the middle of.
import ./bench { Bench }
import ./carving { Obstacle, Refusal }
import ./change { Objection, Section }
import ./drop { Drop }
import ./grip { Grip }
import ./saves
import ./slice { Slice }
import ./source { Source }

// A drag draws a line for the blade, or in Design moves a thing in the ice.
pub type Held = blade(Slice) | thing(Grip)

pub type Phase =
  | idle
  | refused(Refusal)
  | dragging(pointer: Int, held: Held)
  | steering(bearing: Int, distance: Int)
  | dropping(Drop)
  | landed(Drop)

// Read the job straight from this var, which Stet follows field by field. Through a live value,
// each key of a new title would float the block again.
pub var bench = opened(saves.first_source())

pub live tub = @bench.tub
pub live is_designing = @bench.is_designing
pub live picked = @bench.picked()
pub live can_undo = @bench.can_undo()
pub live hints = @bench.hints()

// This is none while one of the caterer's orders is open, and `order_number` is none otherwise.
pub live own = @bench.source.creation()
pub live order_number = @bench.source.number()
pub live is_draft = @bench.source.is_draft()

pub var phase = Phase.idle
pub live grip: Grip? = if @phase is :dragging(_, :thing(grip)) { grip } else { none }

// Why a shift has just been refused. This isn't a phase, because a drop plays on through it.
pub var obstacle: Obstacle? = none

// Why a change to the draft has just been refused. A drag goes on through that.
pub var objection: (Section, Objection)? = none

fn opened(source: Source) -> Bench { Bench(source, saves.fetch(source)) }

pub fn open(source: Source) {
  @bench = opened(source)
  enter(:idle)
  @objection = none
}

// This saves nothing, which is for keeping.stet to do.
pub fn change<E>(make: fn(edit Bench) fails E) fails E { make(edit @bench) }

pub fn enter(take next: Phase) {
  @phase = next
  @obstacle = none
}

pub fn set_obstacle(obstacle: Obstacle?) { @obstacle = obstacle }
pub fn set_objection(take objection: (Section, Objection)?) { @objection = objection }
