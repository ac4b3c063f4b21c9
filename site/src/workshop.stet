// The state of designing, while a draft is open.
import ./change { Change, Objection, changed }
import ./creation { Creation }
import ./game
import ./grip { Grip, grip_at }
import ./slice { Point }

// Where a change was asked for, which is where its refusal is shown.
pub type Section = canvas | title | outline | cherry | inset(Int) | insets | tubs | limits

var refused: (Section, Objection)? = none

// The pointer that's dragging something, and its grip.
var drag: (Int, Grip)? = none
pub live grip = @drag.map(it => it.1)

// The draft as it would be if the drag were let go now, and why it would stay as it is.
live attempt = tried(game.own, @grip)
pub live preview = @attempt.0
pub live refusal = @attempt.1.map(objection => (Section.canvas, objection)) else @refused

fn tried(draft: Creation?, held: Grip?) -> (Creation?, Objection?) {
  (some(before), some(moving)) = (draft, held) else return (draft, none)
  after = changed(before, moving.change(before.plan.design)) catch why { return (draft, why) }
  (after, none)
}

pub fn reset() {
  @refused = none
  @drag = none
}

pub fn ask(section: Section, change: Change) {
  draft = game.own else return
  reset()
  game.revise(changed(draft, change) catch objection { return refuse(section, objection) })
}

pub fn refuse(section: Section, objection: Objection) { @refused = (section, objection) }

pub fn begin_drag(pointer: Int, at: Point) {
  draft = game.own else return

  // A finger doesn't take a thing from the mouse, nor the mouse from a finger.
  if @drag is some((holder, _)) and holder != pointer { return }
  @drag = (pointer, grip_at(draft.plan.design, at) else return)
  @refused = none
}

pub fn move_drag(pointer: Int, to: Point) {
  if edit @drag is some((holder, held)) and holder == pointer { held.to = to }
}

pub fn end_drag(pointer: Int) {
  if game.own is some(draft) and @drag is some((holder, held)) and holder == pointer {
    ask(:canvas, held.change(draft.plan.design))
  }
}
