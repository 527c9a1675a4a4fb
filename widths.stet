// Keeps numbers from 0 up in as few bits as they need, so that more of them fit in a vector and in
// the cache.

pub table Width | max_value: Int {
  bits16        | (1 << 16) - 1
  bits32        | (1 << 32) - 1
  bits64        | Int.max_value()
}

// The narrowest width that holds a value.
pub fn Width.holding(value: Int) -> Width {
  Width.all.first_where(width => value <= width.max_value) else panic("any Int fits in 64 bits")
}

// A number of one of those widths. `plus` stops at the greatest, and `minus` at 0.
pub trait Word: Plain + Ordered {
  from_int(value: Int) -> Self
  int(self) -> Int
  plus(self, other: Self) -> Self
  minus(self, other: Self) -> Self
  packed(take words: List<Self>) -> Words
  unpacked(words: Words) -> [Self]
}

u16 is Word {
  fn from_int(value: Int) -> u16 { u16(value) }
  fn int(self) -> Int { self }
  fn plus(self, other: u16) -> u16 { @saturating_add(other) }
  fn minus(self, other: u16) -> u16 { self - min(self, other) }
  fn packed(take words: List<u16>) -> Words { :bits16(words) }

  fn unpacked(words: Words) -> [u16] {
    :bits16(own) = words else panic("the widths match")
    own
  }
}

u32 is Word {
  fn from_int(value: Int) -> u32 { u32(value) }
  fn int(self) -> Int { self }
  fn plus(self, other: u32) -> u32 { @saturating_add(other) }
  fn minus(self, other: u32) -> u32 { self - min(self, other) }
  fn packed(take words: List<u32>) -> Words { :bits32(words) }

  fn unpacked(words: Words) -> [u32] {
    :bits32(own) = words else panic("the widths match")
    own
  }
}

// Unlike a u64, this always fits in an Int.
pub type Long = Int where it >= 0

pub Long is Word {
  fn from_int(value: Int) -> Long { value }
  fn int(self) -> Int { self }
  fn plus(self, other: Long) -> Long { min(self, Int.max_value() - other) + other }
  fn minus(self, other: Long) -> Long { self - min(self, other) }
  fn packed(take words: List<Long>) -> Words { :bits64(words) }

  fn unpacked(words: Words) -> [Long] {
    :bits64(own) = words else panic("the widths match")
    own
  }
}

// A list whose width is chosen at run time.
pub type Words = bits16(List<u16>) | bits32(List<u32>) | bits64(List<Long>)

pub fn Words.size(self) -> Size {
  match self {
    :bits16(words) => words.size
    :bits32(words) => words.size
    :bits64(words) => words.size
  }
}

pub inline fn Words.item(self, at: Int) -> Int {
  match self {
    :bits16(words) => words[at]
    :bits32(words) => words[at]
    :bits64(words) => words[at]
  }
}

// The same as `item`, for any number.
pub spec fn Words.found(self, at: Int) -> Int {
  match self {
    :bits16(words) => words.get(at) else 0
    :bits32(words) => words.get(at) else 0
    :bits64(words) => words.get(at) else 0
  }
}
