// Paints the state of play, from back to front.
import browser
import ../camera { Camera }
import ../drop { hanging_height }
import ../game
import ../vector { Vector }
import ./blade { paint_blade }
import ./ice { paint_carving }
import ./ring { paint_beads, paint_ring, paint_waterline }
import ./scenery { paint_backdrop, paint_brine }
import ./shapes { Pen, placed }

pub fn paint_scene(pen: Pen, camera: Camera, time: F64) {
  paint_backdrop(pen, camera, time)
  placed(pen, Vector { y: hanging_height }, 0.0, () => {
    paint_angles(pen, 0.0)
    paint_carving(pen, game.preview)
    if game.showings.first() is some(nearest) {
      paint_waterline(pen, game.preview, game.survey.hull, nearest.rest.pose)
    }

    if game.blade is some(blade) { paint_blade(pen, game.job.carving, blade) }
  })

  paint_brine(pen, camera, game.tub, time)
}

fn paint_angles(pen: Pen, turn: F64) {
  paint_ring(pen, game.preview, game.survey.hull, game.showings, turn)
  for track, (tub, showings) in game.other_tubs { paint_beads(pen, track, tub, showings, turn) }
}
