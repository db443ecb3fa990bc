// Finds where a row fits in the shared array, by trying a block of positions at once.

part proofs/vacancies

const block_words = 16

// Has a bit for each slot, which is set if it's taken. All the slots after those are vacant.
pub type Vacancies {
  words: List<u64> = [],
  full_words: Size = 0,  // This many words at the start have no vacant slot.

  // Where each shape last fitted. A slot is never freed, so it can't fit any earlier next time.
  last_fits: Map<List<Size>, Size> = Map(),
}
  claim ends_in_spare_words(@words)
  claim @full_words <= @words.size and every at in 0..@full_words { @words[at] == u64.max_value() }
  claim every shape, last_fit in @last_fits { fits_nowhere(@words, shape, 0, last_fit) }

pub spec fn Vacancies.is_taken(self, slot: Int) -> Bool { is_set(@words, slot) }

// Whether all of a shape's slots are vacant, if its first entry goes at `start`.
pub spec fn Vacancies.fits(self, shape: [Size], start: Int) -> Bool {
  fits_at(@words, shape, start)
}

pub fn Vacancies.new() -> Vacancies {
  claim every slot: Int { not result.is_taken(slot) }

  Vacancies {}
}

// The slot is an Int, since a row that's nearly 2^56 columns wide may end past the largest Size.
pub fn Vacancies.occupy(edit self, slot: Int) {
  require slot >= 0
  claim never panics
  claim every other: Int {
    @is_taken(other) == (other == slot or (old self).is_taken(other))
  }

  // The spare words let the search read a whole block that starts at any taken slot.
  @words.grow_to(slot / 64 + 1 + block_words, 0)
  @words[slot / 64] |= u64(1) << (slot % 64)
  while @words[@full_words] == u64.max_value() { @full_words += 1 }
}

// A row's shape is the distance of each of its entries from its first. This returns the lowest slot
// for the first entry that leaves them all in vacant slots.
internal fn Vacancies.first_fit(edit self, shape: [Size]) -> Size {
  proved require shape.has(0)
  claim never panics
  claim @fits(shape, result)
  claim every start in 0..result { not @fits(shape, start) }
  claim every slot: Int { @is_taken(slot) == (old self).is_taken(slot) }

  edit last_fit = @last_fits.get_or_insert(shape, 0)
  last_fit = first_fit_from(@words, shape, max(@full_words, last_fit / 64))
  last_fit
}

simd fn first_fit_from(words: [u64], shape: [Size], first_word: Size) -> Size {
  proved require ends_in_spare_words(words), first_word <= 1 << 50
  claim never panics
  claim fits_at(words, shape, result)
  claim fits_nowhere(words, shape, first_word * 64, result)

  var block = first_word
  while block + block_words < words.size {
    invariant fits_nowhere(words, shape, first_word * 64, block * 64)

    // Bit n of these words is set once the shape is known not to fit at slot `block * 64 + n`.
    var blocked = [u64(0); block_words]
    for done, distance in shape {
      invariant marks_misfits(blocked, words, shape[..done], block)

      at = block + distance / 64
      if at + block_words >= words.size { continue }  // Nothing is taken that far on.
      taken = words[at..at + block_words + 1]
      shift = distance % 64

      var all_blocked = u64.max_value()
      spec before = blocked
      for k in 0..block_words {
        invariant if all_blocked == u64.max_value() {
          every j in 0..k { blocked[j] == u64.max_value() }
        }

        blocked[k] |= window(taken[k], taken[k + 1], shift)
        all_blocked &= blocked[k]
      }

      prove every n in 0..block_words * 64 {
        is_set(blocked, n) == (is_set(before, n) or is_set(words, block * 64 + n + distance))
      } by {
        window_bit(before[n / 64], taken[n / 64], taken[n / 64 + 1], shift, n % 64)
      }

      if all_blocked == u64.max_value() { break }
    }

    prove marks_misfits(blocked, words, shape, block)

    for k in 0..block_words {
      // A word's lowest clear bit is the first place in it that fits.
      proof lowest_clear_bit(blocked[k])
      if blocked[k] != u64.max_value() { return (block + k) * 64 + (~blocked[k]).trailing_zeros() }
    }

    block += block_words
  }

  block * 64  // Only the spare words are left, so anything fits here.
}

// Returns the 64 bits that start at bit `shift` of `low`, and carry on into `high`.
inline fn window(low: u64, high: u64, shift: Int) -> u64 {
  require 0 <= shift < 64

  // The high word is shifted in two steps, since one shift can't be by 64.
  (low >> shift) | ((high <<% 1) <<% (63 - shift))
}

spec fn is_set(words: [u64], slot: Int) -> Bool {
  0 <= slot < words.size * 64 and has_bit(words[slot / 64], slot % 64)
}

spec fn ends_in_spare_words(words: [u64]) -> Bool {
  every at in 0..words.size { at + block_words < words.size or words[at] == 0 }
}

spec fn fits_at(words: [u64], shape: [Size], start: Int) -> Bool {
  every distance in shape { not is_set(words, start + distance) }
}

spec fn fits_nowhere(words: [u64], shape: [Size], from: Int, to: Int) -> Bool {
  every start in from..to { not fits_at(words, shape, start) }
}
