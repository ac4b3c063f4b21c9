// The ring of stable angles. It turns with the block, and each angle's bubble is on the side of the
// block that would be on top.
import browser
import ../beads { Bead, inner_edge, letter_share }
import ../carving { Carving }
import ../forecast { Forecast }
import ../hull { Hull, Pose }
import ../showing { Showing, most_lean }
import ../vector { Vector, toward }
import ./shapes { Pen, dot, fill, line, placed, stroke, trace_circle, trace_polygon, write }

const ring_radius = 148.0
const bubble_radius = 17.0
const gold = "#ffd166"
const lit = "#dfe4ff"
const unlit = "#7880bd"

fn tint(showing: Showing, plain: Str = unlit) -> Text {
  if showing.passes() { return "#5ee6a0" }
  if showing.is_upright() { "#ff9d5c" } else { plain }
}

// Adds an arc between two bearings to the path.
fn arc(pen: Pen, radius: F64, from: F64, to: F64) {
  pen.arc(
    0,
    0,
    radius,
    (from + 90.0).to_radians(),
    (to + 90.0).to_radians(),
    counterclockwise: to < from,
  )
}

// The ring is centered on the pen's origin, and `turn` is how far the block has rolled.
pub fn paint_ring(pen: Pen, carving: Carving, hull: Hull, forecast: Forecast, turn: F64) {
  paint_target(pen, turn + carving.block.cherry.bearing())
  for tick in 0..72 {
    outward = toward(turn + F64(tick) * 5.0)
    line(pen, outward * (ring_radius + 5.0), outward * (ring_radius + 7.5), "#ffffff30", 0.7)
  }

  // A bright arc would look like the way that the block goes, so only the landing's is lit.
  for showing in forecast.showings {
    pen.begin_path()
    arc(pen, ring_radius, turn - showing.rest.to + 1.5, turn - showing.rest.from - 1.5)
    stroke(pen, if forecast.marks(showing) { tint(showing, plain: lit) } else { unlit }, 3.2)
  }

  for showing in reverse forecast.showings {
    place = toward(turn - showing.rest.pose.angle) * ring_radius
    placed(pen, place, 0.0, () => paint_bubble(pen, carving, hull, showing))
  }

  if forecast.landing is some(landing) {
    bearing = turn - landing.rest.pose.angle
    placed(pen, toward(bearing) * ring_radius, bearing, () => paint_mark(pen))
  }
}

// The landing's bubble gets a halo and an arrow. The arrow is inside the ring, where no bead can
// cover it, and has a dark edge so that it shows against the ice.
fn paint_mark(pen: Pen) {
  trace_circle(pen, Vector {}, bubble_radius + 3.5)
  stroke(pen, "white", 2.5)
  trace_polygon(pen, [
    Vector { y: -23.0 },
    Vector { x: 10.0, y: -39.0 },
    Vector { x: -10.0, y: -39.0 },
  ])
  stroke(pen, "#171a3a", 3.0)
  fill(pen, "white")
}

// The stem is upright at any angle whose bubble is centered in this wedge.
fn paint_target(pen: Pen, bearing: F64) {
  (from, to) = (bearing - F64(most_lean), bearing + F64(most_lean))
  beam = pen.create_radial_gradient(0, 0, 90, 0, 0, 176)
  beam.add_color_stop(0, "{gold}00")
  beam.add_color_stop(1, "{gold}80")
  pen.begin_path()
  arc(pen, 176.0, from, to)
  stroke(pen, gold, 2.5)
  arc(pen, 90.0, to, from)
  pen.fill_style = beam
  pen.fill()
}

// A bubble has a small picture of the carving as it would float.
fn paint_bubble(pen: Pen, carving: Carving, hull: Hull, showing: Showing) {
  (pose, cherry) = (showing.rest.pose, carving.block.cherry)
  corners = hull.outline.map(corner => corner.turned(pose.angle))
  scale = (bubble_radius - 2.5) / (corners.map(corner => corner.length()).max() else 1.0)
  pen.save()
  dot(pen, Vector {}, bubble_radius, "#171a3a")
  pen.clip()
  trace_polygon(pen, corners.map(corner => corner * scale))
  fill(pen, "#e2f4ff")
  pen.fill_style = "rgb(30 130 220 / 0.55)"
  pen.fill_rect(-20, -pose.height * scale, 40, -40)
  fruit = (cherry.center.vector() - hull.center).turned(pose.angle) * scale
  line(pen, fruit, fruit + toward(F64(showing.lean)) * 5.5, "#4fa332", 1.1)
  dot(pen, fruit, 2.2, "#e81c42")
  pen.restore()
  trace_circle(pen, Vector {}, bubble_radius)
  stroke(pen, tint(showing), 2.0)
}

// Shows the stable angles in the order's other tubs, outside the ring. None is lit as a landing,
// since the ring has just one, which is for the chosen tub.
pub fn paint_beads(pen: Pen, beads: [Bead], turn: F64) {
  // A bead that has made way for another has a tail, which points to its true angle.
  for bead in beads {
    if bead.bearing == bead.angle { continue }
    (tip, place) = (toward(turn + bead.angle), toward(turn + bead.bearing))
    line(pen, tip * (inner_edge - 3.0), place * bead.distance, tint(bead.showing), 2.0)
  }

  for bead in beads {
    place = toward(turn + bead.bearing) * bead.distance
    dot(pen, place, bead.radius, tint(bead.showing))
    write(pen, bead.tub.label.first_bytes(1), place, bead.radius * letter_share, "#12142e")
  }
}

// Shows where the brine would come up to, in the block's own coordinates.
pub fn paint_waterline(pen: Pen, carving: Carving, hull: Hull, pose: Pose) {
  pen.save()
  trace_polygon(pen, carving.outline())
  pen.clip()
  placed(pen, hull.center - toward(-pose.angle) * pose.height, -pose.angle, () => {
    pen.fill_style = "rgb(40 130 220 / 0.1)"
    pen.fill_rect(-300, 0, 600, -300)
    pen.set_line_dash([0.1, 3.2])
    line(pen, Vector { x: -300.0 }, Vector { x: 300.0 }, "#2373b8", 1.4)
  })

  pen.restore()
}
