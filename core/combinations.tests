fn slot(ways: [List<Int>], twin: Int? = none) -> Slot {
  Slot { ways: ways.map(way => way.map(at => Daughter(at, 0.0))), twin }
}

fn singles(count: Int, twin: Int? = none) -> Slot { slot(List.filled_by(count, at => [at]), twin) }

fn combine(slots: [Slot]) -> List<List<Int>> {
  var search = Search(slots), found = List<List<Int>>()
  while search.advance() { found.push(positions_of(search.way)) }
  expect not search.advance()
  found
}

test "combinations come in order, and use no particle twice" {
  expect combine([slot([[0, 1], [2, 1]]), singles(4)])
    == [[0, 1, 2], [0, 1, 3], [2, 1, 0], [2, 1, 3]]
  expect combine([singles(2), singles(2), singles(2)]).is_empty()
}

test "twins are only filled in rising order, even with another part between them" {
  expect combine([singles(3), singles(3), singles(3, 0)]) == [[0, 1, 2], [0, 2, 1], [1, 0, 2]]

  six = List.filled_by(6, k => singles(12, if k > 0 { k - 1 } else { none }))
  expect combine(six).size == 924
}

// Trying the first five slots would run past the test's time limit.
test "nothing is tried if a part can't be filled" {
  expect combine(List.filled(5, singles(1000)) + [singles(0)]).is_empty()
}

expect Daughter(1, -0.0) == Daughter(1, 0.0) and Daughter(1, 0.14).rest_mass() == 0.14
