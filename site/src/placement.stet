// Where the block is drawn: the place of its origin in the scene, and how far it has turned.
import ./drop { hanging_height }
import ./hull { Hull, Pose }
import ./vector { Vector, wrapped }

pub data Placement { origin: Vector, angle: F64 }

pub const hanging = Placement { origin: Vector { y: hanging_height }, angle: 0.0 }

// Nothing pushes the block sideways, so its center of mass stays under where it hung.
pub fn Placement.new(hull: Hull, pose: Pose) -> Placement {
  Placement { origin: hull.place(Vector {}, pose) + Vector { x: hull.center.x }, angle: pose.angle }
}

// Goes a share of the way to another placement, turning the short way round.
pub fn Placement.eased_to(self, goal: Placement, share: F64) -> Placement {
  Placement {
    origin: @origin + (goal.origin - @origin) * share,
    angle: @angle + wrapped(goal.angle - @angle) * share,
  }
}
