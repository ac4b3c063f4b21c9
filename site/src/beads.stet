// Where the beads go that show the stable angles in an order's other tubs.
import ./camera { Camera }
import ./placement { hanging }
import ./showing { Showing }
import ./tub { Tub }

// Beads lie outside the ring's bubbles, which reach this far from its middle.
pub const inner_edge = 166.0
const usual_radius = 5.0

// To fit on the canvas, the tracks may move in over the bubbles' rims by this much.
const most_overlap = 2.0

// The height of a bead's letter, as a share of its radius.
pub const letter_share = 1.4

// In pixels, the least radius at which a usual bead can be read, and the radius of an enlarged one.
const least_pixels = 6.5
const enlarged_pixels = 8.0

// `angle` is the bearing of its stable angle on the block, and `bearing` is where it's drawn.
pub data Bead { tub: Tub, showing: Showing, angle: F64, bearing: F64, distance: F64, radius: F64 }

// Each tub has its own track. But a small canvas needs larger beads, and a narrow one has no room
// for three tracks, so there they stand side by side on one.
pub fn lay_out(tubs: [(Tub, List<Showing>)], camera: Camera) -> List<Bead> {
  // A pixel is left between the beads and the canvas's edge.
  room = camera.room_around(hanging.origin) - 1.0 / camera.scale()
  has_tracks = usual_radius * camera.scale() >= least_pixels
    and inner_edge + 2.0 * usual_radius * F64(tubs.size) <= room + most_overlap
  radius = if has_tracks {
    usual_radius
  } else {
    max(usual_radius, enlarged_pixels / camera.scale())
  }

  tracks = if has_tracks { tubs.size } else { 1 }
  innermost = min(inner_edge, room - 2.0 * radius * F64(tracks)) + radius
  var beads = List<Bead>()
  for track, (tub, showings) in tubs {
    distance = innermost + (if has_tracks { 2.0 * radius * F64(track) } else { 0.0 })
    for showing in showings {
      angle = (-showing.rest.pose.angle).floor_mod(360.0)
      beads.push(Bead { tub, showing, angle, bearing: angle, distance, radius })
    }
  }

  if not has_tracks {
    spread(edit beads, 2.0 * (radius / innermost).asin().to_degrees())
  }

  beads
}

// Pushes neighbors apart, until they're all but `gap` degrees from each other. A few beads take a
// few rounds, and a ring that's nearly full takes hundreds.
fn spread(edit beads: List<Bead>, gap: F64) {
  beads.sort_by(bead => bead.angle)
  for _ in 0..1000 {
    var hardest = 0.0
    for i in 0..beads.size {
      next = (i + 1) % beads.size
      room = beads[next].bearing - beads[i].bearing + (if next == 0 { 360.0 } else { 0.0 })
      push = max(gap - room, 0.0) / 2.0
      beads[i].bearing -= push
      beads[next].bearing += push
      hardest = max(hardest, push)
    }

    if hardest < 0.001 { return }
  }
}
