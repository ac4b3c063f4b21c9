// The lines that are aimed, hinted and picked, in the block's own coordinates.
import browser
import ../carving { Carving }
import ../slice { Slice }
import ../vector { Vector }
import ./shapes { Pen, dot, fill, line, stroke, trace_circle, trace_polygon, write }

pub fn paint_blade(pen: Pen, carving: Carving, blade: Slice) {
  color = match carving.refusal(blade) {
    none => "#ffe08a"
    some(:misses) => "#aab0d6"
    some(_) => "#ff4d67"
  }

  if carving.refusal(blade) is none {
    trace_polygon(pen, carving.offcut(blade))
    fill(pen, "rgb(190 225 250 / 0.22)")
    stroke(pen, "rgb(190 225 250 / 0.5)", 0.7)
  }

  paint_guide(pen, blade, color, 1.1)
  line(pen, blade.from.vector(), blade.to.vector(), "rgb(20 20 50 / 0.45)", 3.4)
  line(pen, blade.from.vector(), blade.to.vector(), color, 2.0)
  dot(pen, blade.from.vector(), 3.0, color)
  dot(pen, blade.to.vector(), 3.0, color)
}

// A ghostly finger shows a newcomer how to slice. Its line isn't the answer.
pub fn paint_demonstration(pen: Pen, time: F64) {
  (from, to) = (Vector { x: 66.0, y: 96.0 }, Vector { x: 128.0, y: 14.0 })
  moment = (time + 1.2).floor_mod(2.6)
  finger = from + (to - from) * min(moment / 1.2, 1.0)
  pen.save()
  write(pen, "Drag to slice", Vector { x: -10.0, y: 94.0 }, 12.0, "#ffe08a")
  pen.global_alpha = (2.4 - moment).clamp(0.0, 1.0)
  line(pen, from, finger, "#f5b82e", 2.2)
  dot(pen, finger, 9.0, "#ffe08a55")
  dot(pen, finger, 4.5, "#ffe08a")
  pen.restore()
}

pub fn paint_hint(pen: Pen, hint: Slice) {
  pen.save()
  trace_circle(pen, Vector {}, 140.0)
  pen.clip()
  paint_guide(pen, hint, "#c455f0", 2.0)
  pen.restore()
}

// It reaches past the ice, so it shows even if a later slice has taken off the face that it left.
pub fn paint_picked(pen: Pen, slice: Slice) {
  pen.save()
  trace_circle(pen, Vector {}, 140.0)
  pen.clip()
  paint_through(pen, slice, "#171a3a", 3.2)
  paint_through(pen, slice, "#2ee6d6", 1.8)
  pen.restore()
}

fn paint_guide(pen: Pen, slice: Slice, color: Str, width: F64) {
  pen.save()
  pen.set_line_dash([4.0, 4.0])
  paint_through(pen, slice, color, width)
  pen.restore()
}

// A slice goes right through the block, however short the drag was.
fn paint_through(pen: Pen, slice: Slice, color: Str, width: F64) {
  (from, to) = (slice.from.vector(), slice.to.vector())
  beyond = (to - from) * (1000.0 / (to - from).length())
  line(pen, from - beyond, to + beyond, color, width)
}
