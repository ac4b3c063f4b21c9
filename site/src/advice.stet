// The sentences that tell the player what's happening, and what to try next.
import ./carving { Refusal }

pub fn explain(refusal: Refusal) -> Text {
  match refusal {
    :no_cuts_left => "You have no cuts left. Undo a slice to get one back."
    :touches_cherry => "No slice may touch the cherry or its stem."
    :hits(material) => "The blade can't go through the {material.name}. Slice to one side of it."
    :misses => "That line misses the ice."
  }
}
