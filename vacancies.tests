test "a shape goes in the first gap that fits it, even across words" {
  var vacancies = Vacancies.new()
  expect vacancies.first_fit([0, 500]) == 0

  for slot in 0..200 {
    if slot is not 63 | 70 | 127 | 128 { vacancies.occupy(slot) }
  }

  expect vacancies.first_fit([0]) == 63
  expect vacancies.first_fit([0, 1]) == 127
  expect vacancies.first_fit([0, 64]) == 63
  expect vacancies.first_fit([0, 57, 130]) == 70
  expect vacancies.first_fit([0, 2]) == 200
}

test "it agrees with trying one slot at a time" (taken_up_to: u8, gaps: List<u8>, rest: List<u8>) {
  var vacancies = Vacancies.new(), taken = Set<Int>()
  for slot in 0..taken_up_to {
    if not gaps.has(u8(slot)) {
      vacancies.occupy(slot)
      taken.add(slot)
    }
  }

  var shape: List<Size> = [0]
  for distance in rest.sorted() { shape.push_unique(distance) }

  var start = 0
  while shape.any(distance => taken.has(start + distance)) { start += 1 }
  expect vacancies.first_fit(shape) == start
}
