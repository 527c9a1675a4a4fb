// A set of numbers, with a bit for each in a list of words.

pub spec fn is_set(words: [u64], at: Int) -> Bool {
  0 <= at < 64 * words.size and has_bit(words[at / 64], at % 64)
}

pub inline fn set_bit(edit words: [u64], at: Int) {
  claim is_set(words, at)
  claim every other in 0..64 * words.size {
    other == at or is_set(words, other) == is_set(old words, other)
  }

  words[at >> 6] |= u64(1) << (at & 63)
}

pub inline fn clear_bit(edit words: [u64], at: Int) {
  claim not is_set(words, at)
  claim every other in 0..64 * words.size {
    other == at or is_set(words, other) == is_set(old words, other)
  }

  words[at >> 6] &= ~(u64(1) << (at & 63))
}
