pub fn bar(length: Length, holes: List<Int> = [], profile: Profile = "IPE200") -> Shape {
  Shape { profile, length, holes }
}

expect bar(1000, [100, 300]).turned() == bar(1000, [700, 900])
expect bar(1000, [700, 900]).standard() == bar(1000, [100, 300])
expect bar(1000).standard() == bar(1000)

test "where the outer holes are symmetric, the inner ones decide which way round is standard" {
  expect bar(1000, [50, each(400, 600), 950]).standard() == bar(1000, [50, 400, 950])
}

test "a bar whose holes are only shifted along it is another shape" {
  expect bar(1000, [100, 300]).standard() != bar(1000, [200, 400]).standard()
}
