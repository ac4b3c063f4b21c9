// How the cherry looks at each of a carving's stable angles.
import ./block { Cherry, cherry_radius }
import ./hull { Hull }
import ./survey { Rest, Survey }
import ./vector { wrapped }

// A stem is upright if it leans by no more than this many degrees.
pub const most_lean = 10

// `lean` is in whole degrees, as the player reads it, and is positive to the left. `clearance` is
// the height of the bottom of the fruit above the brine.
pub data Showing { rest: Rest, lean: Int, clearance: F64 }

pub fn Showing.new(cherry: Cherry, hull: Hull, rest: Rest) -> Showing {
  Showing {
    rest,
    lean: wrapped(cherry.bearing() + rest.pose.angle).round().to_int_clamped(-180, 180),
    clearance: hull.place(cherry.center.vector(), rest.pose).y - F64(cherry_radius),
  }
}

pub fn Showing.is_upright(self) -> Bool { @lean.abs() <= most_lean }
pub fn Showing.is_dry(self) -> Bool { @clearance > 0.0 }

pub fn Showing.passes(self) -> Bool {
  claim result == (-10 <= @lean <= 10 and @clearance > 0.0)

  @is_upright() and @is_dry()
}

pub fn Showing.describe_stem(self) -> Text {
  match @lean {
    0 => "straight up"
    -180 | 180 => "straight down"
    else => "{@lean.abs()}° {if @lean > 0 { "left" } else { "right" }}"
  }
}

pub fn Showing.describe_fruit(self) -> Text {
  distance = max(@clearance.abs(), 1.0).to_fixed(0)
  "{distance} mm {if @is_dry() { "clear" } else { "too low" }}"
}

pub spec fn has_no_repeats(showings: [Showing]) -> Bool {
  every i, one in showings {
    every j, other in showings { i == j or one.rest.balance != other.rest.balance }
  }
}

// The one that's nearest to upright comes first.
pub fn all_showings(cherry: Cherry, survey: Survey) -> List<Showing> {
  claim result.size == survey.rests.size
  claim every i in 1..result.size { result[i - 1].lean.abs() <= result[i].lean.abs() }

  // Each stable angle is there once, with its own lean and clearance, and nothing else is.
  claim every rest in survey.rests {
    any showing in result { identical(showing.rest, rest) }
  }

  claim has_no_repeats(result)
  claim every showing in result {
    any rest in survey.rests { identical(showing, Showing(cherry, survey.hull, rest)) }
  }

  survey.rests.map(rest => Showing(cherry, survey.hull, rest)).sorted_by(it => it.lean.abs())
}
