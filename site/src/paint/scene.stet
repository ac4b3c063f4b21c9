// Paints the state of play, from back to front.
import browser
import ../aiming
import ../beads { lay_out }
import ../camera { Camera, carving_focus }
import ../dropping
import ../effects
import ../game
import ../placement { Placement }
import ../preview
import ../vector { Vector }
import ../workshop
import ./blade { paint_blade, paint_demonstration, paint_hint, paint_picked }
import ./handles { paint_handles }
import ./ice { paint_carving, paint_cherry, paint_piece }
import ./ring { paint_beads, paint_ring, paint_waterline }
import ./scenery { paint_backdrop, paint_brine, paint_spoon }
import ./shapes { Pen, placed }

pub fn paint_scene(pen: Pen, camera: Camera, block: Placement, time: F64) {
  paint_backdrop(pen, camera, time)
  placed(pen, block.origin, block.angle, () => paint_carving(pen, preview.carving))
  if dropping.frame?.movement is some(:pushed(tilt)) {
    paint_spoon(pen, poked_point(block, tilt), tilt)
  }

  for piece in effects.pieces { paint_piece(pen, piece) }

  paint_brine(pen, camera, game.tub, effects.swell, time)

  // The brine's tint would turn a sunken cherry gray, so some of its red is put back. The depths
  // would hide all of a block that sinks, so that's put back whole.
  placed(pen, block.origin, block.angle, () => {
    pen.global_alpha = 0.6
    if preview.forecast.sinks {
      paint_carving(pen, preview.carving)
    } else {
      paint_cherry(pen, preview.carving.block.cherry)
    }
  })

  // The ring's arrow may lie on the ice, so the waterline goes under it.
  if not dropping.is_in_tub and preview.forecast.showings.first() is some(nearest) {
    placed(pen, block.origin, block.angle, () => {
      paint_waterline(pen, preview.carving, preview.survey.hull, nearest.rest.pose)
    })
  }

  if game.picked is some(position) and not game.is_designing {
    slice = game.bench.job.carving.slices[position]
    placed(pen, block.origin, block.angle, () => paint_picked(pen, slice))
  }

  placed(pen, block.origin, 0.0, () => paint_angles(pen, camera, block.angle))
  if not dropping.is_in_tub {
    placed(pen, block.origin, block.angle, () => paint_guides(pen, time))
  }
}

fn paint_angles(pen: Pen, camera: Camera, turn: F64) {
  paint_ring(pen, preview.carving, preview.survey.hull, preview.forecast, turn)

  // The beads keep the places that they have while the block hangs, wherever the camera goes.
  paint_beads(pen, lay_out(preview.other_tubs, Camera { ..camera, focus: carving_focus }), turn)
}

fn paint_guides(pen: Pen, time: F64) {
  for hint in game.hints { paint_hint(pen, hint) }

  if game.is_designing and preview.draft is some(draft) {
    refused = if workshop.refusal is none { none } else { game.grip }
    paint_handles(pen, draft.plan.design, refused)
  }

  if aiming.is_newcomer { paint_demonstration(pen, time) }
  if aiming.blade is some(blade) { paint_blade(pen, game.bench.job.carving, blade) }
}

// The spoon presses on the upper corner of the side that's going down.
fn poked_point(block: Placement, tilt: F64) -> Vector {
  corners = preview.carving.outline().map(corner => block.origin + corner.turned(block.angle))
  corners.max_by(corner => corner.y - corner.x * tilt.sign() * 0.6) else block.origin
}
