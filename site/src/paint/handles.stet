// What can be dragged in a draft, in the block's own coordinates.
import browser
import ../design { Design }
import ../grip { Grip, handles }
import ./shapes { Pen, fill, stroke, trace_circle }

// A thing that can't go where it's been dragged stays put, and a red copy follows the pointer.
pub fn paint_handles(pen: Pen, design: Design, refused: Grip?) {
  pen.save()
  pen.set_line_dash([2.5, 3.0])
  for (handle, disc) in handles(design) {
    (center, radius) = (disc.center.vector(), F64(disc.radius))
    trace_circle(pen, center, radius + 3.5)
    stroke(pen, "#232650", 1.1)
    if refused is some(grip) and grip.handle == handle {
      trace_circle(pen, center + grip.to.vector() - grip.from.vector(), radius + 3.5)
      fill(pen, "rgb(255 77 103 / 0.6)")
    }
  }

  pen.restore()
}
