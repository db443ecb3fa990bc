// Finds where a row fits in the shared array, by trying a block of positions at once.

const block_words = 16

// Has a bit for each slot, which is set if it's taken. All the slots after those are vacant.
pub type Vacancies {
  words: List<u64> = [],
  full_words: Size = 0,  // This many words at the start have no vacant slot.

  // Where each shape last fitted. A slot is never freed, so it can't fit any earlier next time.
  last_fits: Map<List<Size>, Size> = Map(),
}

pub fn Vacancies.new() -> Vacancies { Vacancies {} }

pub fn Vacancies.occupy(edit self, slot: Size) {
  // The spare words let the search read a whole block that starts at any taken slot.
  @words.grow_to(slot / 64 + 1 + block_words, 0)
  @words[slot / 64] |= u64(1) << (slot % 64)
  while @words[@full_words] == u64.max_value() { @full_words += 1 }
}

// A row's shape is the distance of each of its entries from its first. This returns the lowest slot
// for the first entry that leaves them all in vacant slots.
pub fn Vacancies.first_fit(edit self, shape: [Size]) -> Size {
  edit last_fit = @last_fits.get_or_insert(shape, 0)
  last_fit = first_fit_from(@words, shape, max(@full_words, last_fit / 64))
  last_fit
}

simd fn first_fit_from(words: [u64], shape: [Size], first_word: Size) -> Size {
  var block = first_word
  while block + block_words < words.size {
    // Bit n of these words is set once the shape is known not to fit at slot `block * 64 + n`.
    var blocked = [u64(0); block_words]
    for distance in shape {
      at = block + distance / 64
      if at + block_words >= words.size { continue }  // Nothing is taken that far on.
      taken = words[at..at + block_words + 1]
      shift = distance % 64

      var all_blocked = u64.max_value()
      for k in 0..block_words {
        // The next word is shifted in two steps, since one shift can't be by 64.
        blocked[k] |= (taken[k] >> shift) | ((taken[k + 1] <<% 1) <<% (63 - shift))
        all_blocked &= blocked[k]
      }

      if all_blocked == u64.max_value() { break }
    }

    for k in 0..block_words {
      if blocked[k] != u64.max_value() { return (block + k) * 64 + (~blocked[k]).trailing_zeros() }
    }

    block += block_words
  }

  block * 64  // Only the spare words are left, so anything fits here.
}
