import ./samples { ballasted, carved, slab, whittled }
import ./tub { Tub }
import ./vector { Vector }

fn angles(survey: Survey) -> List<Int> {
  survey.rests.map(rest => rest.pose.angle.round().to_int_clamped().floor_mod(360)).sorted()
}

// A square log floats flat if it's over 0.789 times as dense as the liquid, and corner up if it's
// between 0.281 and 0.719. In between it has eight lopsided angles. Ice in the salty tub is 0.766,
// where the tilt's tangent is √(12 × 0.766 × 0.234 − 2), which makes 21.6°.
test "a square floats as the textbook says, and salt changes the answer" {
  square = slab(180.0, 180.0)
  expect angles(Survey(Hull(square, :mild))) == [0, 90, 180, 270]
  expect angles(Survey(Hull(square, :salty))) == [22, 68, 112, 158, 202, 248, 292, 338]
  expect angles(Survey(Hull(square, :bitter))) == [45, 135, 225, 315]
}

test "a slab balances on its ends too, but those angles don't count" {
  survey = Survey(Hull(slab(200.0, 100.0), :salty))
  expect survey.balances.size == 4 and angles(survey) == [0, 180]
  flat = survey.rests.first_where(rest => rest.pose.angle.abs() < 1.0) else panic("no flat rest")
  expect flat.from.is_near(-90.0, 0.01) and flat.to.is_near(90.0, 0.01)
}

test "a block that sinks has no resting angle" {
  expect Survey(Hull(ballasted(100.0), :mild)).rests.is_empty()
}

// This model doesn't clip polygons, as the code does. It adds up thin horizontal strips, and gives
// the area under the surface and how far that lies to the right of the center of mass.
fn by_strips(hull: Hull, pose: Pose) -> (F64, F64) {
  corners = hull.outline.map(corner => corner.turned(pose.angle) + Vector { y: pose.height })
  thickness = -(corners.map(corner => corner.y).min() else 0.0) / 2000.0
  var area = 0.0, moment = 0.0
  for strip in 0..2000 {
    y = -(F64(strip) + 0.5) * thickness
    for i, a in corners {
      b = corners[(i + 1) % corners.size]
      if (a.y < y) == (b.y < y) { continue }
      x = a.x + (b.x - a.x) * (y - a.y) / (b.y - a.y)
      piece = x * (b.y - a.y).sign() * thickness
      area += piece
      moment += piece * x / 2.0
    }
  }

  (area, moment / area)
}

test "at each rest of any carving, the brine bears its whole weight and doesn't turn it" (
  strokes: List<(i8, i8, i8, i8)>,
  tub: Tub,
) {
  set_time_limit(120s)
  hull = Hull(whittled(strokes), tub)
  for rest in Survey(hull).rests {
    (area, arm) = by_strips(hull, rest.pose)
    expect (area * tub.density / hull.weight).is_near(1.0, 0.001) and arm.abs() < 0.05
  }
}

// The nearer crest is 4.8° from the dip.
test "a shallow dip that survives a small push, but not a nudge, doesn't count" {
  survey = Survey(Hull(whittled([(-90, -80, 3, -90)]), :salty))
  dip = survey.balances.find_where(it => it.pose.angle.is_near(-66.0, 0.1)) else panic("no dip")
  expect survey.balances[dip - 1].pose.angle.is_near(-70.75, 0.05)
  expect nudge(survey.hull, survey.balances, survey.balances[dip].pose, each(-2.0, 2.0)).end == dip
  expect angles(survey) == [22, 67, 207]
}

// A millimeter more off that square moves its crest to 5.2° from the dip.
test "an angle counts if a nudge leaves the block just short of a crest" {
  expect angles(Survey(Hull(whittled([(-90, -80, 4, -90)]), :salty))) == [22, 67, 207, 294]
  expect angles(Survey(Hull(carved(3, [(280, 84)]), :mild))) == [18, 54, 187, 254]
}
