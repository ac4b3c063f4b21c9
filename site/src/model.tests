// A second account of how a carving floats, to check the game's against. It takes only the block
// and the strokes, has its own densities, and calls none of the game's geometry. Where the game
// clips polygons and looks for a turning force of zero, this adds up strips and looks for the least
// energy.
import math { pi }
import ./block { Block, Material }
import ./slice { Point, Slice }
import ./tub { Tub }

const ice = 0.917

table brine(tub: Tub) -> F64 {
  :mild   => 1.1
  :salty  => 1.2
  :bitter => 1.35
  :fierce => 1.55
}

table filling(material: Material) -> F64 {
  :stone => 2.7
  :cork  => 0.24
}

pub data Spot { x: F64, y: F64 }

fn spot(point: Point) -> Spot { Spot { x: F64(point.x), y: F64(point.y) } }

fn Spot.rolled(self, angle: F64) -> Spot {
  (sine, cosine) = (angle.to_radians().sin(), angle.to_radians().cos())
  Spot { x: @x * cosine - @y * sine, y: @x * sine + @y * cosine }
}

// The ice reaches no further than `reach` in the direction `outward`, whose length is 1.
data Face { outward: Spot, reach: F64 }

fn Face.new(one: Spot, other: Spot, inside: Spot) -> Face {
  (x, y) = (other.y - one.y, one.x - other.x)
  scale = (x * (one.x - inside.x) + y * (one.y - inside.y)).sign() / (x * x + y * y).sqrt()
  Face { outward: Spot { x: x * scale, y: y * scale }, reach: (x * one.x + y * one.y) * scale }
}

fn Face.keeps(self, place: Spot) -> Bool {
  @outward.x * place.x + @outward.y * place.y <= @reach + 1e-7
}

// A corner is anywhere that two faces meet, and no other cuts off.
fn corners_of(faces: [Face]) -> List<Spot> {
  var corners = List<Spot>()
  for i, a in faces {
    for b in faces[..i] {
      sine = a.outward.x * b.outward.y - a.outward.y * b.outward.x
      if sine.abs() < 1e-9 { continue }
      corner = Spot {
        x: (a.reach * b.outward.y - b.reach * a.outward.y) / sine,
        y: (b.reach * a.outward.x - a.reach * b.outward.x) / sine,
      }

      if faces.all(face => face.keeps(corner)) { corners.push(corner) }
    }
  }

  corners
}

// An area or a weight, and its moments.
data Tally { amount: F64 = 0.0, x: F64 = 0.0, y: F64 = 0.0 }

fn Tally.add(edit self, amount: F64, place: Spot) {
  @amount += amount
  @x += amount * place.x
  @y += amount * place.y
}

fn Tally.center(self) -> Spot { Spot { x: @x / @amount, y: @y / @amount } }

// The ice at some angle. `levels` has the heights of its corners, from the lowest.
data Shape { faces: List<Face>, levels: List<F64> }

fn Shape.new(faces: [Face], corners: [Spot], angle: F64) -> Shape {
  Shape {
    faces: faces.map(face => Face { ..face, outward: face.outward.rolled(angle) }),
    levels: corners.map(corner => corner.rolled(angle).y).sorted(),
  }
}

// A band between two levels has straight sides, so two strips at Gauss's points measure it exactly.
fn Shape.with_band(self, take tally: Tally, low: F64, high: F64) -> Tally {
  if high - low < 1e-9 { return tally }
  for share in [0.21132486540518713, 0.7886751345948129] {
    y = low + (high - low) * share
    var left = -1e9, right = 1e9
    for face in @faces {
      room = face.reach - face.outward.y * y
      if face.outward.x > 1e-12 { right = min(right, room / face.outward.x) }
      if face.outward.x < -1e-12 { left = max(left, room / face.outward.x) }
    }

    tally.add((right - left) * (high - low) / 2.0, Spot { x: (left + right) / 2.0, y })
  }

  tally
}

// Covers this much of the ice, from the bottom up, or else all of it. Returns the level that's
// reached, and what's below it.
fn Shape.flood(self, area: F64) -> (F64, Tally) {
  var below = Tally {}
  for i in 1..@levels.size {
    (floor, ceiling) = (@levels[i - 1], @levels[i])
    full = @with_band(below, floor, ceiling)
    if full.amount > area {
      var low = floor, high = ceiling
      for _ in 0..40 {
        middle = (low + high) / 2.0
        if @with_band(below, floor, middle).amount > area { high = middle } else { low = middle }
      }

      return (low, @with_band(below, floor, low))
    }

    below = full
  }

  (@levels[@levels.size - 1], below)
}

// `center` is the center of mass.
pub type Model {
  faces: List<Face>,
  corners: List<Spot>,
  fruit: Spot,
  tip: Spot,
  pub readonly area: F64,
  pub readonly weight: F64,
  pub readonly center: Spot,
}

pub fn Model.new(block: Block, strokes: [Slice]) -> Model {
  fruit = spot(block.cherry.center)
  var faces = strokes.map(stroke => Face(spot(stroke.from), spot(stroke.to), fruit))
  rim = block.corners.map(corner => Spot { x: corner.x, y: corner.y })
  for i, corner in rim { faces.push(Face(corner, rim[(i + 1) % rim.size], fruit)) }

  corners = corners_of(faces)
  (_, whole) = Shape(faces, corners, 0.0).flood(1e9)
  var things =
    block.trinkets.map(it => (spot(it.disc.center), F64(it.disc.radius), filling(it.material)))
  things.push((fruit, 10.0, 1.06))

  var mass = Tally {}
  mass.add(whole.amount * ice, whole.center())
  for (place, radius, density) in things {
    if faces.all(face => face.keeps(place)) {
      mass.add(pi * radius * radius * (density - ice), place)
    }
  }

  tip = spot(block.cherry.tip)
  Model {
    faces,
    corners,
    fruit,
    tip,
    area: whole.amount,
    weight: mass.amount,
    center: mass.center(),
  }
}

pub fn Model.sinks(self, tub: Tub) -> Bool { @weight >= @area * brine(tub) }

// `height` is that of the center of mass above the surface. `energy` is its height above the center
// of the displaced brine, which is the potential energy of block and brine for each unit of weight.
pub data Floating { angle: F64, height: F64, energy: F64, lean: F64, clearance: F64 }

// How the block floats if it's held at this angle.
pub fn Model.held_at(self, tub: Tub, angle: F64) -> Floating {
  (surface, sunk) = Shape(@faces, @corners, angle).flood(@weight / brine(tub))
  (center, fruit, tip) = (@center.rolled(angle), @fruit.rolled(angle), @tip.rolled(angle))
  Floating {
    angle,
    height: center.y - surface,
    energy: center.y - sunk.center().y,
    lean: (fruit.x - tip.x).atan2(tip.y - fruit.y).to_degrees(),
    clearance: fruit.y - 10.0 - surface,
  }
}

// What a nudge of 5° does to a block at the bottom of a dip. It's `unclear` where that would depend
// on the block's speed and drag, which the model knows nothing of.
pub type Fate = returns | topples | unclear

// An angle of least energy. The energy climbs from it as far as the crests at `from` and `to`.
pub data Dip { angle: F64, from: F64, to: F64, fate: Fate }

// The model tries an angle every quarter of a degree.
pub const grain = 0.25
const grains = 1440
const nudge_grains = 20

pub fn Model.dips(self, tub: Tub) -> List<Dip> {
  var dips = List<Dip>()
  if @sinks(tub) { return dips }
  energies = List.filled_by(grains, i => @held_at(tub, F64(i) * grain).energy)
  for i in 0..grains {
    (back, ahead) = (slope(energies, i, -1), slope(energies, i, 1))
    if back.is_empty() or ahead.is_empty() { continue }
    dips.push(Dip {
      angle: F64(i) * grain,
      from: F64(i - back.size) * grain,
      to: F64(i + ahead.size) * grain,
      fate: fate(back, ahead),
    })
  }

  dips
}

// The energy that's been gained at each grain from the start, for as long as it climbs.
fn slope(energies: [F64], start: Int, direction: Int) -> List<F64> {
  var gains = List<F64>()
  loop {
    gain = energies[(start + direction * (gains.size + 1)).floor_mod(grains)] - energies[start]
    if gain <= (gains.last() else 0.0) { return gains }
    gains.push(gain)
  }
}

// A block returns if the nudge leaves it short of one crest, and too low to swing over the other.
fn fate(back: [F64], ahead: [F64]) -> Fate {
  narrower = min(back.size, ahead.size)
  if narrower < nudge_grains { return :topples }
  gained = max(back[nudge_grains - 1], ahead[nudge_grains - 1])
  lower_crest = min(back[back.size - 1], ahead[ahead.size - 1])
  if gained < lower_crest { :returns } else { :unclear }
}
