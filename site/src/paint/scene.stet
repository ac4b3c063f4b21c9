// Paints the state of play, from back to front.
import browser
import ../camera { Camera }
import ../drop { hanging_height }
import ../game
import ../vector { Vector }
import ./blade { paint_blade }
import ./ice { paint_carving }
import ./scenery { paint_backdrop, paint_brine }
import ./shapes { Pen, placed }

pub fn paint_scene(pen: Pen, camera: Camera, time: F64) {
  paint_backdrop(pen, camera, time)
  placed(pen, Vector { y: hanging_height }, 0.0, () => {
    paint_carving(pen, game.preview)
    if game.blade is some(blade) { paint_blade(pen, game.job.carving, blade) }
  })

  paint_brine(pen, camera, game.tub, time)
}
