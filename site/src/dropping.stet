// Playing a drop, and judging it where it ends.
import ./drop { Drop, Frame }
import ./effects
import ./game
import ./hull { Hull }
import ./keeping
import ./preview
import ./saves
import ./survey { Survey }

var seconds_in_tub = 0.0

// This is none while the block hangs over the tub.
pub live frame: Frame? = match game.phase {
  :dropping(drop) => drop.frame_at(@seconds_in_tub)
  :landed(drop) => drop.frames.last()
  else => none
}

pub live is_in_tub = @frame is not none
pub live has_just_passed = game.phase is :landed(_) and game.bench.job.has_passed(game.tub)
pub live has_just_served = @has_just_passed and game.bench.job.is_served()

pub fn drop_in() {
  if @is_in_tub { return }

  // A slice that's only being aimed must not go into the tub.
  game.enter(:dropping(Drop(Survey(Hull(game.bench.job.carving, game.tub)))))
  @seconds_in_tub = 0.0
}

pub fn advance(seconds: F64) {
  if game.phase is not :dropping(_) { return }
  was_wet = is_wet()
  @seconds_in_tub += seconds
  if is_wet() and not was_wet { effects.splashed() }
  if @frame is none { land() }
}

fn is_wet() -> Bool {
  @frame is some(now) and preview.survey.hull.lift(now.pose).displaced > 0.0
}

pub fn land() {
  :dropping(drop) = game.phase else return
  game.enter(:landed(drop))
  had_passed = game.bench.job.has_passed(game.tub)
  game.change(bench => bench.judge())
  if @has_just_passed and not had_passed { keeping.keep_pass() }
  if not @has_just_served { return }
  saves.record_stars(game.bench.source, game.bench.job)
  effects.served()
}

pub fn lift_out() { game.enter(:idle) }
