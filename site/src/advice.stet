// The sentences that tell the player what's happening, and what to try next.
import ./carving { Refusal }
import ./drop { Outcome, Stage }
import ./showing { Showing }
import ./tub { Tub }

pub fn explain(refusal: Refusal) -> Text {
  match refusal {
    :no_cuts_left => "You have no cuts left. Undo a slice to get one back."
    :touches_cherry => "No slice may touch the cherry or its stem."
    :hits(material) => "The blade can't go through the {material.name}. Slice to one side of it."
    :misses => "That line misses the ice."
  }
}

// The showings are in order, from the most upright.
pub fn coach(showings: [Showing]) -> Text {
  nearest = showings.first() else return "This shape has no stable angle in this tub."
  if showings.any(it => it.passes() and it.rest.draws_in(0.0)) {
    "That looks promising. Drop it in!"
  } else if showings.any(it => it.passes()) {
    "It could float upright, but may not roll there. Stretch the green arc to the arrow."
  } else if nearest.is_upright() {
    "The stem can stand upright, but the cherry would be {nearest.describe_fruit()}."
  } else {
    "Drag across the ice to slice it, and steer a bubble into the gold beam."
  }
}

pub table narrate(stage: Stage) -> Str {
  :rolling                 => "In it goes…"
  :pushed(_) or :returning => "Does it come back after a nudge?"
  :toppling                => "It didn't come back, so that angle doesn't count."
}

pub fn report(outcome: Outcome, showings: [Showing]) -> Text {
  match outcome {
    :sank => "It sank! There's too little ice to carry the stone."
    :restless => "It found no angle that it would come back to after a nudge."
    :rests(rest) => {
      showing = showings.first_where(it => it.rest == rest) else panic("the ring lacks this rest")
      praise = if showing.passes() { "Lovely!" } else { "Not yet." }
      "{praise} The stem points {showing.describe_stem()}, and the cherry is {showing.describe_fruit()}."
    }
  }
}

pub fn remind(trying: Tub, ordered: [Tub]) -> Text {
  names = ordered.map(tub => tub.name).join(" and ")
  "The {trying.name} tub is only for practice. This order is for {names} brine."
}

pub fn introduce_hints(shown: Int, total: Int) -> Text {
  if total == 1 { return "The chef would slice along the purple line." }
  "The chef would take {total} slices, and has marked {shown} in purple."
}
