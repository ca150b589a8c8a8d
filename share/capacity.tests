test "one line with no limits has room for everyone" {
  expect most_students([none, 1, 1, 1, none, 1, 1, 1, none]) is none
}

test "limits along a diagonal cap the board, since every line crosses it" {
  expect most_students([2, none, none, none, 3, 50, none, none, 4]) == 9
}

type Few = Int where 1 <= it <= 3

test "however students choose, no more of them get a line than it says" (
  limits: [Few; 9],
  choices: List<Line>,
) {
  var left = limits.map(limit => Int(limit)), seated = 0
  for line in choices {
    if line.squares().any(square => left[square] == 0) { continue }
    for square in line.squares() { left[square] -= 1 }
    seated += 1
  }

  expect most_students(limits.map(limit => Places.of(limit))) is some(most) and seated <= most
}
