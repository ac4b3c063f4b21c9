// Offcuts, spray and confetti. They're only for show, and never touch the block.
import random
import ./polygon
import ./vector { Vector, toward }

const gravity = 900.0

// An offcut's corners are measured from its own center.
pub type Look = offcut(List<Vector>) | speck(radius: F64) | sprinkle(hue: Int)

pub data Piece {
  look: Look,
  place: Vector,
  velocity: Vector,
  seconds_left: F64,
  angle: F64 = 0.0,
  spin: F64 = 0.0,
}

// The offcut slides away from the middle of a block whose origin is at `origin`.
pub fn shed(offcut: [Vector], origin: Vector) -> List<Piece> {
  center = polygon.measure(offcut).center
  away = toward(center.bearing())
  look = Look.offcut(offcut.map(corner => corner - center))
  var pieces = spray(origin + center, 20.0, 18)
  pieces.push(Piece {
    look,
    place: origin + center,
    velocity: away * 130.0,
    seconds_left: 1.6,
    spin: -110.0 * away.x,
  })

  pieces
}

pub fn spray(center: Vector, reach: F64, count: Size) -> List<Piece> {
  var rng = random.new(7), pieces = List<Piece>()
  for _ in 0..count {
    side = rng.float() * 2.0 - 1.0
    pieces.push(Piece {
      look: :speck(0.7 + 1.8 * rng.float()),
      place: center + Vector { x: side * reach },
      velocity: toward(-side * 40.0) * (140.0 + 300.0 * rng.float()),
      seconds_left: 0.9 + 0.6 * rng.float(),
      spin: side * 700.0,
    })
  }

  pieces
}

pub fn sprinkles(center: Vector) -> List<Piece> {
  var pieces = spray(center, 10.0, 90)
  for i, edit piece in pieces {
    piece.look = :sprinkle(i * 47 % 360)
    piece.velocity = piece.velocity * 1.3
    piece.seconds_left += 1.4
  }

  pieces
}

pub fn Piece.advance(edit self, seconds: F64) {
  if @place.y >= 0.0 {
    @velocity.y -= gravity * seconds
  } else {
    slowing = (-9.0 * seconds).exp()
    @velocity = @velocity * slowing + Vector { y: 200.0 * seconds }
    @spin *= slowing
  }

  @place += @velocity * seconds
  @angle += @spin * seconds
  @seconds_left -= seconds
}
