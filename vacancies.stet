// Finds where a row fits in the shared array, by trying 64 positions at once.

// Has a bit for each slot, which is set if it's taken. All the slots after those are vacant.
pub type Vacancies {
  words: List<u64> = [],
  full_words: Size = 0,  // This many words at the start have no vacant slot.
}

pub fn Vacancies.new() -> Vacancies { Vacancies {} }

pub fn Vacancies.occupy(edit self, slot: Size) {
  @words.grow_to(slot / 64 + 1, 0)
  @words[slot / 64] |= u64(1) << (slot % 64)
  while @words.get(@full_words) == u64.max_value() { @full_words += 1 }
}

// A row's shape is the distance of each of its entries from its first. This returns the lowest slot
// for the first entry that leaves them all in vacant slots.
pub fn Vacancies.first_fit(self, shape: [Size]) -> Size {
  var start = @full_words * 64
  loop {
    blocked = @blocked_starts(shape, start)
    if blocked != u64.max_value() { return start + (~blocked).trailing_zeros() }
    start += 64
  }
}

// Bit n of the result is set if the shape doesn't fit at `start + n`.
fn Vacancies.blocked_starts(self, shape: [Size], start: Size) -> u64 {
  var blocked: u64 = 0
  for distance in shape {
    blocked |= @taken_from(start + distance)
    if blocked == u64.max_value() { break }
  }

  blocked
}

// Bit n of the result is set if `slot + n` is taken.
fn Vacancies.taken_from(self, slot: Size) -> u64 {
  low = @word(slot / 64) >> (slot % 64)
  high = (@word(slot / 64 + 1) <<% 1) <<% (63 - slot % 64)  // One shift can't be by 64.
  low | high
}

fn Vacancies.word(self, index: Size) -> u64 {
  if index < @words.size { @words[index] } else { 0 }
}
