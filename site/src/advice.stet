// The sentences that tell the player what's happening, and what to try next.
import ./carving { Refusal }
import ./drop { Outcome, Stage }
import ./forecast { Forecast }
import ./showing { Showing }
import ./tub { Tub }

pub fn explain(refusal: Refusal) -> Text {
  match refusal {
    :no_cuts_left => "You have no cuts left. Undo a slice to get one back."
    :touches_cherry => "No slice may touch the cherry or its stem."
    :hits(material) => "The blade can't go through the {material.name}. Slice to one side of it."
    :misses => "That line misses the ice."
  }
}

// If there's an angle that would pass, but the drop would miss it, this says where that would end.
fn warn_of_miss(forecast: Forecast) -> Text? {
  if forecast.is_promising() or not forecast.showings.any(it => it.passes()) { return none }
  landing = forecast.landing else return "It could float upright, but would never settle."
  place = "{if landing.lean is 0 | -180 | 180 { "" } else { "at " }}{landing.describe_stem()}"
  if landing.is_upright() {
    "It could float dry, but would end {place}, and wet."
  } else {
    "It could float upright, but would end {place}."
  }
}

pub fn foretell(forecast: Forecast) -> Text {
  nearest = forecast.showings.first() else return "No angle would be stable."
  "Stem {nearest.describe_stem()}, cherry {nearest.describe_fruit()}."
}

pub fn coach(forecast: Forecast, cuts_left: Int) -> Text {
  nearest = forecast.showings.first() else return "This shape has no stable angle in this tub."
  if forecast.is_promising() {
    "That looks promising. Drop it in!"
  } else if warn_of_miss(forecast) is some(warning) {
    warning
  } else if cuts_left == 0 {
    "That was your last cut. Drop it in and see, or undo a slice."
  } else if nearest.is_upright() {
    "The stem can stand upright, but the cherry would be {nearest.describe_fruit()}."
  } else {
    "Drag across the ice to slice it, and steer a bubble into the gold beam."
  }
}

pub table narrate(stage: Stage) -> Str {
  :rolling                 => "In it goes…"
  :pushed(_) or :returning => "Does it come back after a nudge?"
  :toppling                => "It didn't come back, so that angle doesn't count."
}

pub fn report(outcome: Outcome, showings: [Showing]) -> Text {
  match outcome {
    :sank => "It sank! There's too little ice to carry the stone."
    :restless => "It found no angle that it would come back to after a nudge."
    :rests(rest) => {
      showing = showings.first_where(it => it.rest == rest) else panic("the ring lacks this rest")
      praise = if showing.passes() { "Lovely!" } else { "Not yet." }
      "{praise} The stem points {showing.describe_stem()}, and the cherry is {showing.describe_fruit()}."
    }
  }
}

pub fn remind(trying: Tub, ordered: [Tub]) -> Text {
  wanted = if ordered is [only] { "{only.name} brine" } else { "{ordered.size} other tubs" }
  "The {trying.name} tub is only for practice. This order is for {wanted}."
}

pub fn introduce_hints(shown: Int, total: Int) -> Text {
  if total == 1 {
    return "On a fresh block, the chef would slice along the purple line."
  }

  "On a fresh block, the chef would take {total} slices, and has marked {shown} in purple."
}
