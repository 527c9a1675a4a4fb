// A set of numbers, with a bit for each in a list of words.

pub spec fn is_set(words: [u64], at: Int) -> Bool {
  0 <= at < 64 * words.size and has_bit(words[at / 64], at % 64)
}

pub inline fn set_bit(edit words: [u64], at: Int) {
  claim is_set(words, at)
  claim every other in 0..64 * words.size {
    other == at or is_set(words, other) == is_set(old words, other)
  }

  words[at >> 6] |= u64(1) << (at & 63)
}

pub inline fn clear_bit(edit words: [u64], at: Int) {
  claim not is_set(words, at)
  claim every other in 0..64 * words.size {
    other == at or is_set(words, other) == is_set(old words, other)
  }

  words[at >> 6] &= ~(u64(1) << (at & 63))
}

pub inline fn has_member(words: [u64], at: Int) -> Bool {
  claim result == is_set(words, at)

  (words[at >> 6] >> (at & 63)) & 1 == 1
}

// Returns whether it's new.
pub inline fn add_member(edit words: [u64], at: Int) -> Bool {
  claim is_set(words, at) and result == not is_set(old words, at)
  claim every other in 0..64 * words.size {
    other == at or is_set(words, other) == is_set(old words, other)
  }

  (word, bit) = (words[at >> 6], u64(1) << (at & 63))
  words[at >> 6] = word | bit
  word & bit == 0
}

// Adds the members of `more` to a set, and writes them to `list` from `start` on. Returns where
// they end.
pub fn add_members(more: [u64], edit words: [u64], edit list: [u32], start: Size) -> Size {
  require more.size == words.size, start <= list.size
  claim start <= result <= list.size and list[..start] == (old list)[..start]
  claim every at in 0..64 * words.size {
    is_set(words, at) == (is_set(old words, at) or is_set(more, at))
  }

  claim lists_members(list[start..result], more, 64 * more.size)

  var size = start
  for at, word in more {
    invariant lists_members(list[start..size], more, 64 * at)

    words[at] |= word
    var rest = word
    while rest != 0 {
      invariant every k in 0..64 {
        has_bit(rest, k) == (k >= rest.trailing_zeros() and has_bit(word, k))
      }

      invariant lists_members(list[start..size], more, 64 * at + rest.trailing_zeros())

      proof lowest_bit_is_dropped(rest)
      list[size] = u32(64 * at + rest.trailing_zeros())
      size += 1
      rest &= rest - 1
    }
  }

  size
}

// Whether a list is a set's members below `end`, in ascending order.
pub spec fn lists_members(list: [u32], words: [u64], end: Int) -> Bool {
  (every member in list { member < end and is_set(words, member) })
    and (every b in 0..list.size {
      every a in 0..b { list[a] < list[b] }
    })
    and every at in 0..end {
      if is_set(words, at) {
        any member in list { member == at }
      }
    }
}

pub proof fn lowest_bit_is_dropped(word: u64) {
  require word != 0
  claim has_bit(word, word.trailing_zeros())
  claim every k in 0..64 {
    has_bit(word & (word - 1), k) == (has_bit(word, k) and k != word.trailing_zeros())
  }

  claim every k in 0..64 {
    if has_bit(word, k) { k >= word.trailing_zeros() }
  }

  claim every k in 0..64 {
    if has_bit(word & (word - 1), k) { k >= (word & (word - 1)).trailing_zeros() }
  }

  claim (word & (word - 1)).trailing_zeros() > word.trailing_zeros()
}

pub inline fn add_if(edit words: [u64], at: Int, is_added: Bool) {
  claim every other in 0..64 * words.size {
    is_set(words, other) == (is_set(old words, other) or is_added and other == at)
  }

  claim 0 <= at < 64 * words.size

  words[at >> 6] |= u64(is_added) << (at & 63)
}
