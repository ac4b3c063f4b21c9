import ./hull { Hull }
import ./samples { carved }
import ./showing { all_showings }
import ./survey { Survey }
import ./vector { toward }

fn beads_of(order_number: Int, scale: F64) -> List<Bead> {
  carving = carved(order_number, [])
  tubs = Tub.all[1..].map(tub => {
    (tub, all_showings(carving.block.cherry, Survey(Hull(carving, tub))))
  })

  beads = lay_out(tubs, scale)
  expect beads.size == tubs.sum(it => it.1.size)
  beads
}

// These are the scales of windows of 360 × 640 and 360 × 800. The canvas shows 186 mm each way.
test "on a phone, three tubs' beads are all in view and apart, with letters of over 11 pixels" {
  scale = each(0.8, 0.93)
  beads = beads_of(each(0..10), scale)
  for i, bead in beads {
    expect bead.radius * letter_share * scale > 11.0 and bead.distance + bead.radius <= 186.0
    expect (bead.bearing - bead.angle).abs() < 7.0
    for other in beads[..i] {
      apart = (toward(bead.bearing) - toward(other.bearing)).length() * bead.distance
      expect apart > 1.98 * bead.radius
    }
  }
}

test "on a large canvas, each bead is at its own angle, on its own tub's track" {
  for bead in beads_of(9, 1.38) {
    expect bead.bearing == bead.angle and bead.radius == 5.0
    expect bead.distance == 161.0 + 10.0 * F64(Int(bead.tub))
  }
}
