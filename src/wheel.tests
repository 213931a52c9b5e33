import ./samples { wheel_with }

test "a spoke is as long as a spoke calculator says" {
  // √(300² + 46² + offset² − 2·300·46·cos 60°)
  build = wheel_with([]).build
  expect build.spoke(0).length.is_near(281.055, 0.001)
  expect build.spoke(1).length.is_near(281.453, 0.001)
}

test "spokes alternate sides, and each pulls the rim toward its own flange" {
  first = each(Side.all)
  spokes = wheel_with(["first_spoke {first.name}"]).build.spokes()
  for i, spoke in spokes {
    expect (spoke.side == first) == (i % 2 == 0)
    expect (spoke.direction.lateral > 0.0) == (spoke.side is :left)
  }
}

test "the spokes on both sides of the valve lean away from it" {
  build = wheel_with([]).build
  expect build.spoke(0).direction.tangential < 0.0 and build.spoke(1).direction.tangential < 0.0
  expect build.spoke(34).direction.tangential > 0.0 and build.spoke(35).direction.tangential > 0.0
}
