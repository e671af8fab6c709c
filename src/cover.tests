import ./samples { between }

test "stretches are joined where they overlap or meet, and not across a gap" {
  cover = Cover([between(31, 40), between(10, 20), between(20, 30), between(12, 15)])
  expect cover.stretches == [between(10, 30), between(31, 40)]
  expect Cover([]).stretches.is_empty()
}

test "a look goes as far as the next end" {
  cover = Cover([between(10, 30), between(31, 40)])
  expect cover.look_from(0) == (false, 10)
  expect cover.look_from(10) == (true, 30)
  expect cover.look_from(29) == (true, 30)
  expect cover.look_from(30) == (false, 31)
  expect cover.look_from(40) == (false, max_mm)
}
