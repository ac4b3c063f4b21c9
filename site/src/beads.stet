// Where the beads go that show the stable angles in an order's other tubs.
import ./showing { Showing }
import ./tub { Tub }

// Beads lie outside the ring's bubbles, which reach this far from its middle.
pub const inner_edge = 166.0
const usual_radius = 5.0

// The height of a bead's letter, as a share of its radius.
pub const letter_share = 1.4

// In pixels, the least radius at which a usual bead can be read, and the radius of an enlarged one.
const least_pixels = 6.5
const enlarged_pixels = 8.0

// `angle` is the bearing of its stable angle on the block, and `bearing` is where it's drawn.
pub data Bead { tub: Tub, showing: Showing, angle: F64, bearing: F64, distance: F64, radius: F64 }

// Each tub has its own track. But a small canvas needs larger beads, and has room for only one
// track of those, so there they stand side by side. `scale` is in pixels to a millimeter.
pub fn lay_out(tubs: [(Tub, List<Showing>)], scale: F64) -> List<Bead> {
  is_small = usual_radius * scale < least_pixels
  radius = if is_small { enlarged_pixels / scale } else { usual_radius }
  var beads = List<Bead>()
  for track, (tub, showings) in tubs {
    distance = inner_edge + radius * (if is_small { 1.0 } else { 1.0 + 2.0 * F64(track) })
    for showing in showings {
      angle = (-showing.rest.pose.angle).floor_mod(360.0)
      beads.push(Bead { tub, showing, angle, bearing: angle, distance, radius })
    }
  }

  if is_small {
    spread(edit beads, 2.0 * (radius / (inner_edge + radius)).asin().to_degrees())
  }

  beads
}

// Pushes neighbors apart, until they're all but `gap` degrees from each other.
fn spread(edit beads: List<Bead>, gap: F64) {
  beads.sort_by(bead => bead.angle)
  for _ in 0..40 {
    for i in 0..beads.size {
      next = (i + 1) % beads.size
      room = beads[next].bearing - beads[i].bearing + (if next == 0 { 360.0 } else { 0.0 })
      push = max(gap - room, 0.0) / 2.0
      beads[i].bearing -= push
      beads[next].bearing += push
    }
  }
}
