// What the page may say of a drop before it's made.
import ./block { Cherry }
import ./drop { Drop }
import ./showing { Showing, all_showings }
import ./survey { Survey }

// `showings` has the stable angles, from the most upright. `landing` is the one at which a drop
// would end, or none if the block would sink or never rest.
pub type Forecast {
  pub readonly showings: List<Showing>,
  pub readonly landing: Showing?,
  pub readonly sinks: Bool,
}
  claim if @sinks { @landing is none }

pub fn Forecast.new(cherry: Cherry, survey: Survey) -> Forecast {
  claim identical(result.showings, all_showings(cherry, survey))

  spec drop = Drop(survey)
  claim result.sinks == (drop.outcome is :sank)
  claim match drop.outcome {
    :rests(rest) => identical(result.landing, some(Showing(cherry, survey.hull, rest)))
    :restless | :sank => result.landing is none
  }

  // An angle is marked just when the block would rest, and it's never seen to end anywhere else.
  claim (drop.outcome is :rests(_)) == any showing in result.showings { result.marks(showing) }
  claim every showing in result.showings {
    if result.marks(showing) {
      identical(showing.rest.pose, drop.frames[drop.frames.size - 1].pose)
    }
  }

  // No two angles are ever marked.
  claim every i, one in result.showings {
    every j, other in result.showings {
      if result.marks(one) and result.marks(other) { i == j }
    }
  }

  // A falling block can spin right past a stable angle, so it takes the whole drop to tell.
  landing = match Drop(survey).outcome {
    :rests(rest) => some(Showing(cherry, survey.hull, rest))
    :restless | :sank => none
  }

  Forecast { showings: all_showings(cherry, survey), landing, sinks: not survey.hull.can_float() }
}

pub fn Forecast.marks(self, showing: Showing) -> Bool {
  @landing is some(landing) and landing.rest.balance == showing.rest.balance
}

pub fn Forecast.is_promising(self) -> Bool { @landing is some(landing) and landing.passes() }
