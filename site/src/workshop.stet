// The state of designing, while a draft is open.
import ./change { Change, Objection, changed }
import ./game

// Where a change was asked for, which is where its refusal is shown.
pub type Section = title | outline | cherry | inset(Int) | insets | tubs | limits

pub var refusal: (Section, Objection)? = none

pub fn reset() { @refusal = none }

pub fn ask(section: Section, change: Change) {
  draft = game.own else return
  @refusal = none
  game.revise(changed(draft, change) catch objection { return refuse(section, objection) })
}

pub fn refuse(section: Section, objection: Objection) { @refusal = (section, objection) }
