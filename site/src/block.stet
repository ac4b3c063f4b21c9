// A block of ice as it comes from the freezer, with whatever is frozen inside it.
import json { Json }
import ./slice { Disc, Point, Radius }
import ./vector { Vector, toward }

// Densities are in grams per milliliter.
pub const ice_density = 0.917
pub const cherry_density = 1.06
pub const cherry_radius = 10
pub const stem_radius = 2
const stem_length = 22.0

// The stem runs from the fruit to `tip`.
pub data Cherry { center: Point, tip: Point }

pub fn Cherry.new(center: Point, bearing: F64) -> Cherry {
  Cherry { center, tip: Point.nearest(center.vector() + toward(bearing) * stem_length) }
}

pub fn Cherry.fruit(self) -> Disc { Disc { center: @center, radius: cherry_radius } }
pub fn Cherry.stem_end(self) -> Disc { Disc { center: @tip, radius: stem_radius } }
pub fn Cherry.bearing(self) -> F64 { (@tip.vector() - @center.vector()).bearing() }

pub table Material | density: F64 {
  stone            | 2.7
  cork             | 0.24
}

pub Material is Json

pub data Trinket { material: Material, disc: Disc }

pub fn Trinket.new(material: Material, center: Point, radius: Radius) -> Trinket {
  Trinket { material, disc: Disc { center, radius } }
}

pub data Block { corners: List<Vector>, cherry: Cherry, trinkets: List<Trinket> = [] }

pub fn rectangle(width: F64, height: F64) -> List<Vector> {
  (x, y) = (width / 2.0, height / 2.0)
  [Vector { x: -x, y: -y }, Vector { x, y: -y }, Vector { x, y }, Vector { x: -x, y }]
}

pub fn regular(sides: Size, radius: F64, first_bearing: F64) -> List<Vector> {
  List.filled_by(sides, i => toward(first_bearing + 360.0 * F64(i) / F64(sides)) * radius)
}
