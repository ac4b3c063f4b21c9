test "each outline's name gives its size, or else its shape" {
  at = each(0..10)
  corners = orders[at].block.corners
  size = "{(corners[2].x * 2.0).to_fixed(0)} × {(corners[2].y * 2.0).to_fixed(0)}"
  expect shapes[at] == ["triangle", size, "pentagon", "hexagon", "", "octagon"][corners.size - 3]
}
