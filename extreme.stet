// Given bounds on a value for each node, says what the least or greatest value can be, and which
// nodes can have it.
import parallel
import ./bounds { Bounds }
import ./shortlist { scan_size }

pub type Extreme = least | greatest

// A set of nodes that may not be fully known yet. A node that's in neither list has been ruled out.
pub data NodeSet { certain: List<Int>, undecided: List<Int> }

NodeSet is Shown {
  fn text(self) -> Text {
    if @undecided.is_empty() { return "{@certain}" }
    "{@certain} and {@undecided.size} undecided"
  }
}

// Returns all of the set's nodes, or none if some are still undecided.
pub fn NodeSet.exact(self) -> List<Int>? {
  if @undecided.is_empty() { @certain } else { none }
}

// Whether a node hasn't been ruled out.
pub spec fn NodeSet.may_have(self, node: Int) -> Bool { @certain.has(node) or @undecided.has(node) }

// Whether no other node's value beats this one's.
pub spec fn Extreme.is_at(self, values: [Int], node: Int) -> Bool {
  0 <= node < values.size and every other in 0..values.size {
    if self is :least { values[node] <= values[other] } else { values[node] >= values[other] }
  }
}

// Returns bounds on the least or the greatest of the nodes' values.
internal fn Extreme.value(self, bounds: [Bounds]) -> Bounds {
  require bounds.size > 0
  claim every node in 0..bounds.size {
    if self is :least {
      result.low <= bounds[node].low and result.high <= bounds[node].high
    } else {
      result.low >= bounds[node].low and result.high >= bounds[node].high
    }
  }

  claim any node in 0..bounds.size { bounds[node].low == result.low }
  claim any node in 0..bounds.size { bounds[node].high == result.high }

  if bounds.size <= scan_size { return @value_of_part(bounds) }
  parts = parallel.filled_by(
    bounds.size.ceil_div(scan_size),
    part => @value_of_part(bounds[part * scan_size..min(bounds.size, (part + 1) * scan_size)]),
  )
  prove every node in 0..bounds.size { @is_no_worse(parts[node / scan_size], bounds[node]) }

  @value_of_part(parts)
}

spec fn Extreme.is_no_worse(self, a: Bounds, b: Bounds) -> Bool {
  if self is :least {
    a.low <= b.low and a.high <= b.high
  } else {
    a.low >= b.low and a.high >= b.high
  }
}

fn Extreme.value_of_part(self, bounds: [Bounds]) -> Bounds {
  require bounds.size > 0
  claim every node in 0..bounds.size { @is_no_worse(result, bounds[node]) }
  claim any node in 0..bounds.size { bounds[node].low == result.low }
  claim any node in 0..bounds.size { bounds[node].high == result.high }

  var low = bounds[0].low, high = bounds[0].high
  if self is :least {
    for known in bounds { (low, high) = (min(low, known.low), min(high, known.high)) }
  } else {
    for known in bounds { (low, high) = (max(low, known.low), max(high, known.high)) }
  }

  Bounds { low, high }
}

// Returns the nodes that have the least or the greatest value, as far as the bounds can tell.
internal fn Extreme.nodes(self, bounds: [Bounds]) -> NodeSet {
  require bounds.size > 0
  claim every node in 0..bounds.size {
    result.may_have(node) == can_tie(bounds[node], @value(bounds))
  }

  claim every node in result.certain {
    0 <= node < bounds.size and bounds[node].is_exact() and bounds[node] == @value(bounds)
  }

  claim every node in result.undecided {
    0 <= node < bounds.size and not (bounds[node].is_exact() and @value(bounds).is_exact())
  }

  best = @value(bounds)
  var certain = List<Int>(), undecided = List<Int>()
  for node, known in bounds {
    if not can_tie(known, best) { continue }
    if known.is_exact() and best.is_exact() { certain.push(node) } else { undecided.push(node) }
  }

  NodeSet { certain, undecided }
}

// Whether two values could be equal.
pub fn can_tie(a: Bounds, b: Bounds) -> Bool { a.low <= b.high and b.low <= a.high }
