import ./samples { ballasted, slab }

// The ice weighs 200 × 100 × 0.917 = 18340, and the cherry adds 314.16 × 0.143 = 44.92.
test "a slab sinks as deep as Archimedes says, and less in saltier brine" {
  (tub, draft) = each((Tub.mild, 83.568), (Tub.salty, 76.604), (Tub.fierce, 59.306))
  hull = Hull(slab(200.0, 100.0), tub)
  expect hull.weight.is_near(18384.92, 0.01)
  expect hull.afloat(0.0).height.is_near(50.0 - draft, 0.001)
}

// The metacenter is 200² / (12 × 76.604) + 76.604 / 2 - 50 = 31.816 above the center of mass.
test "a tilted slab is pushed back as hard as its metacentric height says" {
  hull = Hull(slab(200.0, 100.0), :salty)
  expect hull.lift(hull.afloat(1.0)).arm.is_near(-31.816 * 0.017452, 0.001)
}

// The stone adds 1134.11 × 1.783 = 2022.13, at 30 below the middle.
test "a stone lowers the center of mass, and can sink the block" {
  hull = Hull(ballasted(100.0), :salty)
  expect hull.center.y.is_near(-30.0 * 2022.13 / 11237.05, 0.001)
  expect hull.can_float() and not Hull(ballasted(100.0), :mild).can_float()
}
