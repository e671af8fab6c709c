import ./samples { between }

expect covered_length([], 100) == 0
expect covered_length([between(0, 10), between(10, 20)], 100) == 20
expect covered_length([between(50, 60), between(0, 100), between(50, 60)], 100) == 100
expect covered_length([between(70, 90), between(5, 10), between(60, 80)], 100) == 35

test "a stretch that's empty or backward can't be read" {
  expect json.try_decode<Stretch>(`{"from_mm":5,"to_mm":6}`) == between(5, 6)
  expect json.try_decode<Stretch>(`{"from_mm":5,"to_mm":5}`) is none
  expect json.try_decode<Stretch>(`{"from_mm":6,"to_mm":5}`) is none
  expect json.try_decode<Stretch>(`{"from_mm":-1,"to_mm":5}`) is none
}
