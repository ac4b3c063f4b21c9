// Taking hold of a thing on the canvas, and the change that a drag asks for.
import ./change { Change }
import ./design { Design }
import ./slice { Disc, Point }

// A press takes the nearest thing within this many millimeters, which suits a finger on a phone.
const reach = 16.0

pub type Handle = cherry | stem | inset(Int)
pub data Grip { handle: Handle, from: Point, to: Point }

pub fn handles(design: Design) -> List<(Handle, Disc)> {
  cherry = design.whole_cherry()
  var found: List<(Handle, Disc)> = [(:cherry, cherry.fruit()), (:stem, cherry.stem_end())]
  for at, inset in design.insets { found.push((:inset(at), inset.disc())) }

  found
}

pub fn grip_at(design: Design, point: Point) -> Grip? {
  (handle, disc) = try handles(design).min_by(it => gap(it.1, point))
  if gap(disc, point) > reach { return none }
  Grip { handle, from: point, to: point }
}

fn gap(disc: Disc, point: Point) -> F64 {
  (point.vector() - disc.center.vector()).length() - F64(disc.radius)
}

// A thing moves as far as the pointer has, and a stem turns to point at it. A tap changes nothing.
pub fn Grip.change(self, design: Design) -> Change {
  (dx, dy) = (@to.x - @from.x, @to.y - @from.y)
  match @handle {
    :cherry => :cherry(design.cherry.x + dx, design.cherry.y + dy)
    :stem if @to == @from => :stem(design.stem)
    :stem => {
      bearing = (@to.vector() - design.cherry.vector()).bearing()
      :stem(-bearing.round().to_int_clamped(-180, 180))
    }
    :inset(at) => {
      inset = design.insets[at]
      :inset(at, inset.center.x + dx, inset.center.y + dy, inset.radius)
    }
  }
}
