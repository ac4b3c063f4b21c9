// What's shown over the canvas while the block is in the tub.
import ./dropping
import ./game
import ./hull { Pose }
import ./preview
import ./stars { StarRow }

// The rules weigh a cross-section. This turns that into grams, for a block that's 50 mm thick.
fn grams(weight: F64) -> Text { "{(weight * 0.05).round().to_int_clamped().with_commas()} g" }

pub view Scales(pose: Pose) {
  hull = preview.survey.hull

  <dl class="scales">
    <dt>"Block weighs"</dt>
    <dd>{grams(hull.weight)}</dd>
    <dt>"Brine displaced"</dt>
    <dd>{grams(hull.lift(pose).displaced)}</dd>
  </dl>
}

pub view Served() {
  <div class="served paper light">
    <StarRow earned={game.bench.job.stars()}/>
    <strong>"Served!"</strong>
    <button class="small" on.click={dropping.lift_out()}>"Keep carving"</button>
  </div>
}
