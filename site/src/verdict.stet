// What's shown over the canvas while the block is in the tub.
import ./game
import ./hull { Pose }

// The rules weigh a cross-section. This turns that into grams, for a block that's 50 mm thick.
fn grams(weight: F64) -> Text { "{(weight * 0.05).round().to_int_clamped().with_commas()} g" }

pub view Scales(pose: Pose) {
  hull = game.survey.hull

  <dl class="scales">
    <dt>"Block weighs"</dt>
    <dd>{grams(hull.weight)}</dd>
    <dt>"Brine displaced"</dt>
    <dd>{grams(hull.lift(pose).displaced)}</dd>
  </dl>
}
