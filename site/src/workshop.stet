// Designing the open draft, and finishing it.
import widgets/toasts
import ./change { Change, Objection, Section, changed }
import ./creation { Lack, lacks }
import ./dropping
import ./game
import ./keeping
import ./preview

// Why the drag would change nothing, or else why the last change was refused.
pub live refusal =
  preview.objection.map(objection => (Section.canvas, objection)) else game.objection

// What keeps the open draft from being finished.
pub live lacking: List<Lack> = if game.is_draft { lacks(game.bench.job) } else { [] }

// This doesn't call off a drop that's playing, but skips to its end.
pub fn design() {
  if game.is_designing { return }
  dropping.land()
  game.enter(:idle)
  game.change(bench => bench.is_designing = bench.source.is_draft())
}

pub fn carve() {
  game.change(bench => bench.is_designing = false)

  // The press that leaves a field may have come here, and taken the field's refusal off the page.
  if @refusal is some((section, objection)) and section != :canvas {
    toasts.show("That change wasn't made. {objection.reason()}")
  }

  reset()
}

// Lets go of any thing that's being dragged, and forgets the last refusal.
pub fn reset() {
  if game.grip is not none { game.enter(:idle) }
  game.set_objection(none)
}

pub fn ask(section: Section, change: Change) {
  draft = game.own else return
  reset()
  revised = changed(draft, change) catch objection { return refuse(section, objection) }
  if revised.plan == draft.plan { return }
  game.change(bench => bench.revise(revised))
  keeping.keep_job()
}

pub fn refuse(section: Section, objection: Objection) { game.set_objection((section, objection)) }

pub fn finish() {
  var creation = game.own else return
  if not game.is_draft or not @lacking.is_empty() { return }
  creation.finish(game.bench.job) catch _ {
    panic("a carving that earned three stars didn't earn them again")
  }

  game.change(bench => bench.revise(creation))
  carve()
  keeping.keep_job()
}
