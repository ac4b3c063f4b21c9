// The sights and sounds that mark each event of the game.
import ./debris { Piece }
import ./placement { hanging }
import ./sound
import ./vector { Vector }

pub var pieces: List<Piece> = []

// The height of the waves that a splash has left.
pub var swell = 0.0

pub fn prefers_stillness() -> Bool { Window.matches_media("(prefers-reduced-motion: reduce)") }

fn throw(take thrown: List<Piece>) {
  if not prefers_stillness() { @pieces.append(thrown) }
}

pub fn sliced(offcut: [Vector]) {
  throw(debris.shed(offcut, hanging.origin))
  sound.chink()
}

pub fn refused() { sound.thud() }

pub fn splashed() {
  throw(debris.spray(Vector {}, 115.0, 70))
  @swell = 6.0
  sound.plop()
}

pub fn served() {
  throw(debris.sprinkles(Vector { y: 30.0 }))
  sound.fanfare()
}

pub fn advance(seconds: F64) {
  @swell *= (-1.8 * seconds).exp()
  for edit piece in @pieces { piece.advance(seconds) }

  @pieces.retain(piece => piece.seconds_left > 0.0)
}
