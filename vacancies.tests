import random

test "a shape goes in the first gap that fits it, even across words" {
  var vacancies = Vacancies.new()
  expect vacancies.first_fit([0, 500]) == 0

  for slot in 0..200 {
    if slot is not 63 | 70 | 127 | 128 { vacancies.occupy(slot) }
  }

  expect vacancies.first_fit([0]) == 63
  expect vacancies.first_fit([0, 1]) == 127
  expect vacancies.first_fit([0, 64]) == 63
  expect vacancies.first_fit([0, 57, 130]) == 70
  expect vacancies.first_fit([0, 2]) == 200
}

test "a lone gap is found wherever it is in a block" {
  gap = each(0, 1, 1_022, 1_023, 1_024, 2_047, 2_048, 2_990)
  var vacancies = Vacancies.new()
  for slot in 0..3_000 {
    if slot != gap and slot != gap + 3 { vacancies.occupy(slot) }
  }

  expect vacancies.first_fit([0, 3]) == gap
  expect vacancies.first_fit([0, 3, 4]) == 3_000
}

test "a shape that was seen before still gets the first gap" {
  var vacancies = Vacancies.new()
  for round in 0..1_000 {
    // Each leaves a gap behind it that's too small for the next.
    expect vacancies.first_fit([0, 1, 3]) == round * 4
    for distance in [0, 1, 3] { vacancies.occupy(round * 4 + distance) }
  }

  expect vacancies.first_fit([0, 4]) == 2
  expect vacancies.first_fit([0, 4]) == 2
}

// Up to a few blocks.
type Extent = Int where 0 <= it <= 4_000

test "it agrees with trying one slot at a time" (size: Extent, rest: List<Extent>, seed: u32) {
  var rng = random.new(seed), vacancies = Vacancies.new(), taken = Set<Int>()
  gap_rarity = 2 << rng.below(10)
  for slot in 0..size {
    if rng.below(gap_rarity) != 0 {
      vacancies.occupy(slot)
      taken.add(slot)
    }
  }

  var shape: List<Size> = [0]
  for distance in rest.sorted() { shape.push_unique(distance) }

  var start = 0
  while shape.any(distance => taken.has(start + distance)) { start += 1 }
  expect vacancies.first_fit(shape) == start
}
