import ./camera { carving_focus }
import ./carving { Carving }
import ./design { Design }
import ./orders { orders }
import ./samples { carved, showings_in }
import ./slice { Point }
import ./vector { toward }

fn beads_of(order_number: Int, width: F64, height: F64) -> List<Bead> {
  tubs = showings_in(carved(order_number, []), Tub.all[1..])
  beads = lay_out(tubs, Camera { focus: carving_focus, width, height })
  expect beads.size == tubs.sum(it => it.1.size)
  beads
}

// These are the scales of windows of 360 × 640 and 360 × 800. The canvas shows 186 mm each way.
test "on a phone, three tubs' beads are all in view and apart, with letters of over 11 pixels" {
  scale = each(0.8, 0.93)
  beads = beads_of(each(0..10), 372.0 * scale, 460.0 * scale)
  for i, bead in beads {
    expect bead.radius * letter_share * scale > 11.0 and bead.distance + bead.radius <= 186.0
    expect (bead.bearing - bead.angle).abs() < 7.0
    for other in beads[..i] {
      apart = (toward(bead.bearing) - toward(other.bearing)).length() * bead.distance
      expect apart > 1.98 * bead.radius
    }
  }
}

// The top of this canvas is 195 mm above the block's middle, and a pixel is half a millimeter.
test "on a large canvas, each bead is at its own angle, on its own tub's track" {
  for bead in beads_of(9, 1200.0, 920.0) {
    expect bead.bearing == bead.angle and bead.radius == 5.0
    expect bead.distance == 159.5 + 10.0 * F64(Int(bead.tub))
  }
}

// Every bead is wholly on the canvas and clear of the others, with a letter of over 9 pixels.
fn expect_readable(tubs: [(Tub, List<Showing>)], width: Int, height: Int) {
  camera = Camera { focus: carving_focus, width: F64(width), height: F64(height) }
  (low, high) = (camera.bottom_left() - hanging.origin, camera.top_right() - hanging.origin)
  beads = lay_out(tubs, camera)
  expect beads.size == tubs.sum(it => it.1.size)
  for (tub, showings) in tubs {
    expect showings.all(showing => beads.any(it => it.tub == tub and it.showing == showing))
  }

  for i, bead in beads {
    (center, radius) = (toward(bead.bearing) * bead.distance, bead.radius)
    expect low.x + radius <= center.x <= high.x - radius
    expect low.y + radius <= center.y <= high.y - radius
    expect radius * letter_share * camera.scale() > 9.0
    for other in beads[..i] {
      expect (center - toward(other.bearing) * other.distance).length() > 1.98 * radius
    }
  }
}

// A window of 320 × 568 has a canvas of 307 × 304. A scroll bar or long advice can take a little.
type Width = Int where 290 <= it <= 2600
type Height = Int where 270 <= it <= 1500
type OtherTubs = Int where 1 <= it <= 3

const some_showing = showings_in(carved(0, []), [:mild])[0].1[0]

// A stable angle survives a nudge of 5° each way, so the next is at least 10° off.
fn showings_after(first: F64, gaps: [u8]) -> List<Showing> {
  var showing = some_showing, all = List<Showing>()
  showing.rest.pose.angle = first
  for gap in gaps {
    all.push(showing)
    showing.rest.pose.angle += 10.0 + F64(gap % 32)
    if showing.rest.pose.angle > first + 350.0 { break }
  }

  all
}

test "on any canvas, each of up to 12 stable angles in each other tub has a readable bead" (
  width: Width,
  height: Height,
  count: OtherTubs,
  firsts: [u8; 3],
  gaps: [[u8; 12]; 3],
) {
  tubs = List.filled_by(count, i => (Tub.all[i], showings_after(F64(firsts[i]), gaps[i])))
  expect_readable(tubs, width, height)
}

test "so do beads at the very top and sides, and beads that are crowded together" {
  (width, height) = (each(290, 307, 381, 484, 560, 624, 1000), each(270, 304, 598, 619, 1137))
  (count, first, gap) = (each(1..=3), each(0.0, 300.0), each(u8(0), u8(20)))
  tubs = List.filled_by(count, i => (Tub.all[i], showings_after(first, [gap; 12])))
  expect_readable(tubs, width, height)
}

test "so do the beads of an evenly weighted octagon, in the smallest window" {
  design = Design { ..Design(orders[4]), cherry: Point(0, 0), insets: [] }
  chosen = each(Tub.all)
  tubs = showings_in(Carving(design.block(), 1), Tub.all.filter(tub => tub != chosen))
  expect tubs.sum(it => it.1.size) >= 24
  expect_readable(tubs, 307, 304)
}
