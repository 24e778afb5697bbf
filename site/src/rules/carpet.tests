test "knots come out in the order that they were woven, and then no more" (knots: List<Motif>) {
  var carpet = Carpet(knots), pulled = List<Motif>()
  while carpet.unravel() is some(motif) { pulled.push(motif) }
  expect pulled == knots
  expect carpet.area() == 0 and carpet.unravel() is none
}

test "a stripe ends where the motif changes, or where the carpet does" {
  var carpet = Carpet([:bird, :bird, :arrow, :bird, :bird]), left = List<Int>()
  for _ in 0..6 {
    left.push(carpet.left_in_stripe())
    _ = carpet.unravel()
  }

  expect left == [2, 1, 1, 2, 1, 0]
}

expect place_of(0) == Place { row: 0, column: 0 }
expect place_of(5) == Place { row: 1, column: 4 }
expect place_of(11) == Place { row: 2, column: 1 }
