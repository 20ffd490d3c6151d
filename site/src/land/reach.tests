import ./islands { at, two_valleys }

test "a river's reaches join up, and stay beside their cells" {
  drainage = Drainage(two_valleys().heights())
  path = drainage.path_from(at(3, 2))
  for k in 1..path.size {
    expect Reach(drainage, path[k - 1], 1).end == Reach(drainage, path[k], 1).start
    expect (bed(drainage, path[k]) - center(path[k])).length() < 1
  }
}
