// A block of ice as it comes from the freezer, with whatever is frozen inside it.
import ./slice { Disc, Point }
import ./vector { Vector }

// Densities are in grams per milliliter.
pub const ice_density = 0.917
pub const cherry_density = 1.06
pub const cherry_radius = 10
pub const stem_radius = 2

// The stem runs from the fruit to `tip`.
pub data Cherry { center: Point, tip: Point }

pub fn Cherry.fruit(self) -> Disc { Disc { center: @center, radius: cherry_radius } }
pub fn Cherry.stem_end(self) -> Disc { Disc { center: @tip, radius: stem_radius } }
pub fn Cherry.bearing(self) -> F64 { (@tip.vector() - @center.vector()).bearing() }

pub table Material | density: F64 {
  stone            | 2.7
  cork             | 0.24
}

pub data Trinket { material: Material, disc: Disc }
pub data Block { corners: List<Vector>, cherry: Cherry, trinkets: List<Trinket> = [] }

pub fn rectangle(width: F64, height: F64) -> List<Vector> {
  (x, y) = (width / 2.0, height / 2.0)
  [Vector { x: -x, y: -y }, Vector { x, y: -y }, Vector { x, y }, Vector { x: -x, y }]
}
