// A carving as the brine feels it: what it weighs, and how it's pushed in any pose.
import math { pi }
import ./block { cherry_density, ice_density }
import ./carving { Carving }
import ./polygon
import ./slice { Disc }
import ./tub { Tub }
import ./vector { Vector, toward }

// A resting block displaces its own weight to within this share of it.
const weight_tolerance = 0.0001

// `angle` is how far the block has turned from the way it hung, and `height` is that of its center
// of mass above the surface.
pub data Pose { angle: F64, height: F64 }

// `displaced` is the weight of the brine that's pushed aside. That pushes up along a line which is
// `arm` to the right of the center of mass, so a positive arm turns the block counterclockwise.
pub data Lift { displaced: F64, arm: F64 }

// `center` is the center of mass, and the outline is measured from there.
pub type Hull {
  pub readonly center: Vector,
  pub readonly outline: List<Vector>,
  pub readonly weight: F64,
  pub readonly spread: F64,
  pub readonly tub: Tub,
}

pub fn Hull.new(carving: Carving, tub: Tub) -> Hull {
  claim result.tub == tub

  corners = carving.outline()
  ice = polygon.measure(corners)
  var weight = ice.area * ice_density
  var moment = ice.center * weight
  for (disc, density) in frozen_inside(carving) {
    extra = pi * F64(disc.radius * disc.radius) * (density - ice_density)
    weight += extra
    moment += disc.center.vector() * extra
  }

  center = moment * (1.0 / weight)
  outline = corners.map(corner => corner - center)
  Hull { center, spread: polygon.spread(outline), outline, weight, tub }
}

fn frozen_inside(carving: Carving) -> List<(Disc, F64)> {
  var things = carving.trinkets().map(trinket => (trinket.disc, trinket.material.density))
  things.push((carving.block.cherry.fruit(), cherry_density))
  things
}

pub fn Hull.lift(self, pose: Pose) -> Lift {
  up = toward(-pose.angle)
  sunk = polygon.measure(polygon.below(@outline, up, -pose.height))
  Lift { displaced: sunk.area * @tub.density, arm: sunk.center.cross(up) }
}

// Returns where a point of the block is in the tub, where the surface is at y = 0.
pub fn Hull.place(self, point: Vector, pose: Pose) -> Vector {
  (point - @center).turned(pose.angle) + Vector { y: pose.height }
}

pub fn Hull.displaces_own_weight(self, pose: Pose) -> Bool {
  // Other claims rely on this test, so the tolerance is spelled out here too.
  claim result == ((@lift(pose).displaced - @weight).abs() <= @weight * 0.0001)

  (@lift(pose).displaced - @weight).abs() <= @weight * weight_tolerance
}

// Returns the pose in which the block would float if it were held at this angle.
pub fn Hull.afloat(self, angle: F64) -> Pose {
  claim @displaces_own_weight(result) and identical(result.angle, angle)

  reach = @outline.sum(corner => corner.length())
  var low = -reach, high = reach
  for _ in 0..32 {
    height = (low + high) / 2.0
    if @lift(Pose { angle, height }).displaced > @weight { low = height } else { high = height }
  }

  pose = Pose { angle, height: (low + high) / 2.0 }
  if not @displaces_own_weight(pose) { panic("the block is too heavy to float") }
  pose
}

// A stone can sink a block that has too little ice left around it.
pub fn Hull.can_float(self) -> Bool { @weight < polygon.measure(@outline).area * @tub.density }
