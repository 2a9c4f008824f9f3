test "a square burns once, and can't be cleared afterward" {
  var ground = Ground(2)
  ground.burn(0, 10)
  ground.burn(0, 20)
  expect not ground.dig(0, 100, 100, 30)
  expect ground.patches == [:burned(10), :intact(0)]
}

test "a square is protected only once all of its work is done" {
  var ground = Ground(2)
  expect not ground.dig(0, 99, 100, 1)
  expect not ground.dig(1, 99, 100, 1)
  expect ground.dig(1, 1, 100, 2)
  for square in 0..2 { ground.burn(square, 3) }
  expect ground.patches == [:burned(3), :cleared(2)]
}

test "ground doesn't follow from what it undoes" {
  earlier = Ground { patches: [:burned(1), :cleared(2)] }
  expect earlier.follows(Ground(2))
  expect not Ground { patches: [:burned(5), :cleared(2)] }.follows(earlier)
  expect not Ground { patches: [:burned(1), :burned(5)] }.follows(earlier)
  expect not Ground(2).follows(earlier)
}
