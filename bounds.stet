// What's known of a number that may not have been worked out yet.

// The true value is at least `low` and at most `high`.
pub data Bounds { low: Int, high: Int } where 0 <= low <= high

Bounds is Shown {
  fn text(self) -> Text {
    if @is_exact() { "{@low}" } else { "{@low} to {@high}" }
  }
}

pub fn Bounds.has(self, value: Int) -> Bool { @low <= value <= @high }

pub fn Bounds.is_exact(self) -> Bool { @low == @high }

// Returns the true value, or none if there's still more than one that it could be.
pub fn Bounds.exact(self) -> Int? {
  if @is_exact() { @low } else { none }
}

// Combines the bounds with another pair on the same value. If the two have nothing in common, one
// of them was wrong, and this panics.
internal fn Bounds.narrowed(self, low: Int, high: Int) -> Bounds {
  claim every value: Int { result.has(value) == (@has(value) and low <= value <= high) }

  Bounds { low: max(@low, low), high: min(@high, high) }
}

pub fn raise_lows(edit known: [Bounds], lows: [Int]) {
  require known.size == lows.size
  claim is_no_wider(known, old known)
  claim every node in 0..known.size {
    known[node].low == max((old known)[node].low, lows[node])
      and known[node].high == (old known)[node].high
  }

  for node, low in lows { known[node] = known[node].narrowed(low, known[node].high) }
}

// Whether there's a value for each node, and each is within that node's bounds.
pub spec fn encloses(bounds: [Bounds], values: [Int]) -> Bool {
  values.size == bounds.size
    and every node in 0..bounds.size { bounds[node].low <= values[node] <= bounds[node].high }
}

pub spec fn is_no_wider(after: [Bounds], before: [Bounds]) -> Bool {
  after.size == before.size and every node in 0..after.size {
    before[node].low <= after[node].low and after[node].high <= before[node].high
  }
}

expect "{Bounds { low: 3, high: 9 }}" == "3 to 9"
expect "{Bounds { low: 3, high: 9 }.narrowed(-2, 3)}" == "3"
expect Bounds { low: 3, high: 9 }.exact() is none
expect Bounds { low: 3, high: 3 }.exact() == 3
