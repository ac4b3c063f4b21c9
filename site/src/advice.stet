// The sentences that tell the player what's happening, and what to try next.
import ./carving { Obstacle, Refusal }
import ./creation { Lack }
import ./drop { Movement, Outcome }
import ./forecast { Forecast }
import ./job { Job, plumb_lean }
import ./showing { Showing }
import ./tub { Tub }

pub fn explain(refusal: Refusal) -> Text {
  match refusal {
    :no_cuts_left => "You have no cuts left. Undo a slice to get one back."
    :touches_cherry => "No slice may touch the cherry or its stem."
    :hits(material) => "The blade can't go through the {material.name}. Slice to one side of it."
    :misses => "That line misses the ice."
  }
}

pub fn explain_obstacle(obstacle: Obstacle) -> Text {
  match obstacle {
    :no_slice => "There's nothing to shift until you take a slice."
    :off_grid => "That line was drawn from too far away to be shifted any further."
    :spoils(position, refusal) => {
      harm = match refusal {
        :touches_cherry => "touch the cherry or its stem"
        :hits(material) => "hit the {material.name}"
        :misses => "have no ice to take"
        :no_cuts_left => panic("a shift spends no cut")
      }

      "That shift can't be made, because slice {position + 1} would {harm}."
    }
  }
}

pub fn describe_lack(lack: Lack, job: Job) -> Text {
  match lack {
    :passes_uncut =>
      "Uncut, it would pass in every ordered tub. Change the design so that it needs carving."
    :no_pass(tub) => "It needs a drop that passes in the {tub.name} tub."
    :crooked => "Its stem has to end within {plumb_lean}° in every ordered tub."
    :wasteful => "It has to keep {job.order.percent_to_keep}% of the ice, and keeps {job.carving.percent_kept()}%."
  }
}

// If there's an angle that would pass, but the drop would miss it, this says where that would end.
fn warn_of_miss(forecast: Forecast) -> Text? {
  claim if forecast.is_promising() { result is none }

  if forecast.is_promising() or not forecast.showings.any(it => it.passes()) { return none }
  landing = forecast.landing else return "It could float upright, but would never settle."
  preposition = if landing.lean is 0 | -180 | 180 { "pointing" } else { "at" }
  "It could float upright, but would end {preposition} {landing.describe_stem()}."
}

// Says where a drop would end, for a slice that's being aimed.
pub fn foretell(forecast: Forecast) -> Text {
  if forecast.sinks { return "It would sink." }
  if forecast.showings.is_empty() { return "No angle would be stable." }
  if warn_of_miss(forecast) is some(warning) { return warning }
  landing = forecast.landing else return "It would never settle."
  "Stem {landing.describe_stem()}, cherry {landing.describe_fruit()}."
}

// A promise or a warning always comes first. What follows it is kept short, because another line of
// advice would move the canvas or the buttons.
pub fn coach(forecast: Forecast, job: Job, tub: Tub, hints_shown: Int) -> Text {
  claim result.starts_with("That looks promising.") == forecast.is_promising()
  claim result.starts_with("It would sink.") == forecast.sinks

  is_practice = not job.order.tubs.has(tub)
  if forecast.is_promising() {
    "That looks promising. {if is_practice { remind(tub, job.order.tubs) } else { "Drop it in!" }}"
  } else if forecast.sinks {
    if is_practice { return "It would sink. {remind(tub, job.order.tubs)}" }
    if hints_shown > 0 {
      return "It would sink. {introduce_hints(hints_shown, job.order.solution.size)}"
    }

    "It would sink. There's too little ice to carry the stone."
  } else if warn_of_miss(forecast) is some(warning) {
    warning + aside(is_practice, hints_shown > 0, job.carving.cuts_left)
  } else if is_practice {
    remind(tub, job.order.tubs)
  } else if hints_shown > 0 {
    introduce_hints(hints_shown, job.order.solution.size)
  } else {
    suggest(forecast.showings, job.carving.cuts_left)
  }
}

table aside(is_practice: Bool, shows_hints: Bool, cuts_left: Int) -> Str {
  true | _    | _ => " This tub is only for practice."
  _    | true | _ => " Try the purple hints on a fresh block."
  _    | _    | 0 => " That was your last cut, so undo one."
  _    | _    | _ => ""
}

// This is for a carving that has no passing angle. The most upright of its showings comes first.
fn suggest(showings: [Showing], cuts_left: Int) -> Text {
  nearest = showings.first() else return "This shape has no stable angle in this tub."
  if cuts_left == 0 {
    "That was your last cut. Drop it in and see, or undo a slice."
  } else if nearest.is_upright() {
    "The stem can stand upright, but the cherry would be {nearest.describe_fruit()}."
  } else {
    "Drag across the ice to slice it, and steer a bubble into the gold beam."
  }
}

pub table narrate(movement: Movement) -> Str {
  :rolling                 => "In it goes…"
  :pushed(_) or :returning => "Does it come back after a nudge?"
  :toppling                => "It didn't come back, so that angle doesn't count."
}

pub fn report(outcome: Outcome, showings: [Showing]) -> Text {
  match outcome {
    :sank => "It sank! There's too little ice to carry the stone."
    :restless => "It found no angle that it would come back to after a nudge."
    :rests(rest) => {
      showing = showings.first_where(it => it.rest == rest) else panic("the ring lacks this rest")
      praise = if showing.passes() { "Lovely!" } else { "Not yet." }
      "{praise} The stem points {showing.describe_stem()}, and the cherry is {showing.describe_fruit()}."
    }
  }
}

fn remind(trying: Tub, ordered: [Tub]) -> Text {
  wanted = if ordered is [only] { "{only.name} brine" } else { "{ordered.size} other tubs" }
  "The {trying.name} tub is only for practice. This order is for {wanted}."
}

fn introduce_hints(shown: Int, total: Int) -> Text {
  if total == 1 {
    return "On a fresh block, the chef would slice along the purple line."
  }

  "On a fresh block, the chef would take {total} slices, and has marked {shown} in purple."
}
