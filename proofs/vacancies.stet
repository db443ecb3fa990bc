// Lemmas about the bits that the search for a gap works on.

part of vacancies

// Whether `blocked` has a bit for just those slots of the block where the shape can't start.
spec fn marks_misfits(blocked: [u64], words: [u64], shape: [Size], block: Int) -> Bool {
  every n in 0..block_words * 64 {
    is_set(blocked, n) == not fits_at(words, shape, block * 64 + n)
  }
}

proof fn window_bit(word: u64, low: u64, high: u64, shift: Int, bit: Int) {
  require 0 <= shift < 64, 0 <= bit < 64
  claim has_bit(word | window(low, high, shift), bit)
    == (has_bit(word, bit) or has_bit(low, bit + shift) or has_bit(high, bit + shift - 64)) by bits
}

proof fn lowest_clear_bit(word: u64) {
  claim ((~word).trailing_zeros() == 64) == (word == u64.max_value()) by bits
  claim not has_bit(word, (~word).trailing_zeros()) by bits
  claim every bit in 0..64 {
    if bit < (~word).trailing_zeros() { has_bit(word, bit) }
  } by bits
}
