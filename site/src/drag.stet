// What the mouse and fingers do on the canvas. A drag aims a slice, or in Design moves a thing.
import ./aiming
import ./dropping
import ./game { Held }
import ./grip { Grip, grip_at }
import ./slice { Point, Slice }
import ./workshop

var fingers = Set<Int>()

// A pinch lasts from when a second finger touches the canvas until every finger has lifted.
var is_pinching = false

pub fn add_finger(pointer: Int) {
  @fingers.add(pointer)
  if @fingers.size > 1 {
    @is_pinching = true
    call_off()
  }
}

fn remove_finger(pointer: Int) {
  _ = @fingers.swap_remove(pointer)
  if @fingers.is_empty() { @is_pinching = false }
}

pub fn press(pointer: Int, at: Point) {
  if @is_pinching or dropping.is_in_tub { return }

  // A finger doesn't take a drag from the mouse, nor the mouse from a finger.
  if game.phase is :dragging(holder, _) and holder != pointer { return }
  if game.is_designing and game.own is some(draft) {
    game.enter(:dragging(pointer, :thing(grip_at(draft.plan.design, at) else return)))
    game.set_objection(none)
  } else {
    game.enter(:dragging(pointer, :blade(Slice { from: at, to: at })))
  }
}

fn held_by(pointer: Int) -> Held? {
  if game.phase is :dragging(holder, held) and holder == pointer { held } else { none }
}

pub fn move(pointer: Int, to: Point) {
  held = held_by(pointer) else return
  match held {
    :blade(line) => game.enter(:dragging(pointer, :blade(Slice { ..line, to })))
    :thing(grip) => game.enter(:dragging(pointer, :thing(Grip { ..grip, to })))
  }
}

pub fn release(pointer: Int) {
  remove_finger(pointer)
  held = held_by(pointer) else return
  match held {
    :blade(_) => aiming.cut()
    :thing(grip) => if game.own is some(draft) {
      workshop.ask(:canvas, grip.change(draft.plan.design))
    }
  }
}

// The browser has taken the pointer away.
pub fn cancel(pointer: Int) {
  remove_finger(pointer)
  call_off()
}

// Lets go of whatever is in hand and changes nothing, even if it's a blade that the keys picked up.
pub fn call_off() {
  match game.phase {
    :dragging(_, :thing(_)) => workshop.reset()
    :dragging(_, :blade(_)) | :steering(_, _) => game.enter(:idle)
    else => return
  }
}
