// What a batch's passes do to its words of lanes, whatever those stand for.
part of batch

spec fn has_lane(words: [u64], node: Int, lane: Int) -> Bool {
  0 <= node < words.size and 0 <= lane < 64 and has_bit(words[node], lane)
}

// How many of the nodes in `start..end` a lane has newly reached.
spec fn count_new(before: [u64], after: [u64], start: Int, end: Int, lane: Int) -> Int {
  decreases end - start
  claim result >= 0

  if end <= start { return 0 }
  count_new(before, after, start, end - 1, lane)
    + Int(has_lane(after, end - 1, lane) and not has_lane(before, end - 1, lane))
}

// What a batch keeps of one node.
spec data Marks { fewest: Int, most: Int, nearest: u64 }

spec fn marks_in(fewest: [u8], most: [u8], nearest: [u64], node: Int) -> Marks {
  Marks {
    fewest: fewest.get(node) else 0,
    most: most.get(node) else 0,
    nearest: nearest.get(node) else 0,
  }
}

spec fn Batch.marks(self, node: Int) -> Marks { marks_in(@fewest, @most, @nearest, node) }

spec fn Marks.noted(self, lanes: u64, level: Int) -> Marks {
  if lanes == 0 { return self }
  nearest = if level < @fewest {
    lanes
  } else if level == @fewest {
    @nearest | lanes
  } else {
    @nearest
  }

  Marks { fewest: min(@fewest, level), most: max(@most, level), nearest }
}

proof fn noting_twice(marks: Marks, a: u64, b: u64, level: Int) {
  claim marks.noted(a, level).noted(b, level) == marks.noted(a | b, level)
}

// Whether a lane has reached `count` more nodes, all at one level.
spec fn Lane.follows(self, before: Lane, count: Int, level: Int) -> Bool {
  count >= 0
    and @source == before.source
    and @total == before.total + count * level
    and @eccentricity == if count > 0 { level } else { before.eccentricity }
}

spec fn Batch.fits(self, size: Int) -> Bool {
  @lanes.size <= 64 and @fewest.size == size and @most.size == size and @nearest.size == size
}

// Whether it has taken in a level, at which the lanes that had been seen went from `before` to
// `after`.
spec fn Batch.has_noted(self, earlier: Batch, before: [u64], after: [u64], level: Int) -> Bool {
  @fits(before.size)
    and after.size == before.size
    and @lanes.size == earlier.lanes.size
    and @stragglers == earlier.stragglers
    and (every at in 0..@lanes.size {
      @lanes[at].follows(earlier.lanes[at], count_new(before, after, 0, after.size, at), level)
    })
    and every node in 0..after.size {
      @marks(node) == earlier.marks(node).noted(after[node] & ~before[node], level)
    }
}

spec fn lanes_at(arrivals: [Arrival], node: Int) -> u64 {
  if arrivals.size == 0 { return 0 }
  last = arrivals[arrivals.size - 1]
  lanes_at(arrivals[..arrivals.size - 1], node) | if last.node == node { last.lanes } else { 0 }
}

spec fn count_arrivals(arrivals: [Arrival], lane: Int) -> Int {
  arrivals.count(arrival => 0 <= lane < 64 and has_bit(arrival.lanes, lane))
}

// Whether the arrivals have each lane that's new to a node, once.
spec fn are_arrivals(arrivals: [Arrival], before: [u64], after: [u64]) -> Bool {
  after.size == before.size
    and (every node in 0..after.size {
      before[node] & ~after[node] == 0 and lanes_at(arrivals, node) == after[node] & ~before[node]
    })
    and every lane in 0..64 {
      count_arrivals(arrivals, lane) == count_new(before, after, 0, after.size, lane)
    }
}

proof fn new_count_differs_at(
  before: [u64],
  seen: [u64],
  after: [u64],
  node: Int,
  end: Int,
  lane: Int,
) {
  require end >= 0,
    node >= 0,
    every other in 0..end {
      other == node or has_lane(after, other, lane) == has_lane(seen, other, lane)
    }

  claim count_new(before, after, 0, end, lane) - count_new(before, seen, 0, end, lane)
    == if node < end and not has_lane(before, node, lane) {
      Int(has_lane(after, node, lane)) - Int(has_lane(seen, node, lane))
    } else {
      0
    }

  if end > 0 {
    new_count_differs_at(before, seen, after, node, end - 1, lane)
  }
}

proof fn arrival_is_added(arrivals: [Arrival], before: [u64], seen: [u64], node: u32, lanes: u64) {
  require are_arrivals(arrivals, before, seen), node < seen.size, lanes & seen[node] == 0
  claim are_arrivals(
    arrivals + [Arrival { node, lanes }],
    before,
    seen.with_item_at(node, seen[node] | lanes),
  )

  (more, after) =
    (arrivals + [Arrival { node, lanes }], seen.with_item_at(node, seen[node] | lanes))
  prove more[..more.size - 1] == arrivals
  prove every lane in 0..64 {
    count_arrivals(more, lane) == count_new(before, after, 0, after.size, lane)
  } by {
    new_count_differs_at(before, seen, after, node, after.size, lane)
  }
}

proof fn lanes_are_from_arrivals(arrivals: [Arrival], node: Int, lane: Int) {
  require 0 <= lane < 64
  claim has_bit(lanes_at(arrivals, node), lane)
    == any arrival in arrivals { arrival.node == node and has_bit(arrival.lanes, lane) }

  if arrivals.size > 0 {
    lanes_are_from_arrivals(arrivals[..arrivals.size - 1], node, lane)
  }
}

spec fn is_given(links: Adjacency, arcs: [u32], lanes: u64, before: [u64], after: [u64]) -> Bool {
  after.size == before.size and every node in 0..after.size {
    after[node]
      == if any arc in arcs { arc >> links.length_bits == node } {
        before[node] | lanes
      } else {
        before[node]
      }
  }
}

spec fn leads_to(links: Adjacency, from: Int, to: Int) -> Bool {
  any at in 0..links.arcs.size { links.has_arc(from, at) and links.arc_target(at) == to }
}

spec fn is_pushed(links: Adjacency, arrivals: [Arrival], before: [u64], after: [u64]) -> Bool {
  after.size == before.size and every node in 0..after.size {
    every lane in 0..64 {
      has_lane(after, node, lane)
        == (has_lane(before, node, lane) or any arrival in arrivals {
          has_bit(arrival.lanes, lane) and leads_to(links, arrival.node, node)
        })
    }
  }
}

proof fn arrival_is_pushed(
  links: Adjacency,
  arrivals: [Arrival],
  first: [u64],
  before: [u64],
  after: [u64],
) {
  require links.has_rows(),
    arrivals.size > 0,
    is_pushed(links, arrivals[..arrivals.size - 1], first, before)
  require links.has_node(arrivals[arrivals.size - 1].node)
  require is_given(
    links,
    links.row(arrivals[arrivals.size - 1].node),
    arrivals[arrivals.size - 1].lanes,
    before,
    after,
  )
  claim is_pushed(links, arrivals, first, after)
}

spec fn is_gathered(links: Adjacency, seen: [u64], active: u64, node: Int, lanes: u64) -> Bool {
  0 <= node < seen.size
    and if seen[node] == active {
      lanes == active
    } else {
      every lane in 0..64 {
        has_bit(lanes, lane)
          == (has_lane(seen, node, lane) or any at in 0..links.arcs.size {
            links.has_arc(node, at) and has_lane(seen, links.arc_target(at), lane)
          })
      }
    }
}

spec fn Tally.is_of(self, before: [u64], after: [u64], start: Int, end: Int, active: u64) -> Bool {
  @left >= 0
    and (if @left == 0 {
      every node in start..end { after.get(node) == active }
    })
    and every lane in 0..64 { @counts[lane] == count_new(before, after, start, end, lane) }
}

spec fn part_of(words: [u64], part: Int) -> [u64] {
  words[max(0, min(words.size, part * pull_size))..max(0, min(words.size, (part + 1) * pull_size))]
}

spec fn are_tallies(
  tallies: [Tally],
  count: Int,
  before: [u64],
  after: [u64],
  active: u64,
) -> Bool {
  count <= tallies.size and every part in 0..count {
    tallies[part].is_of(
      part_of(before, part),
      part_of(after, part),
      0,
      part_of(after, part).size,
      active,
    )
  }
}

spec fn tallied(tallies: [Tally], lane: Int) -> Int {
  tallies.sum(found => max(0, found.counts.get(lane) else 0))
}

proof fn new_count_of_a_part(before: [u64], after: [u64], part: Int, count: Int, lane: Int) {
  require part >= 0, before.size == after.size, 0 <= count <= part_of(after, part).size
  claim count_new(part_of(before, part), part_of(after, part), 0, count, lane)
    == count_new(before, after, part * pull_size, part * pull_size + count, lane)

  if count > 0 { new_count_of_a_part(before, after, part, count - 1, lane) }
}

proof fn tallies_add_up(tallies: [Tally], count: Int, before: [u64], after: [u64], active: u64) {
  spec end = min(after.size, count * pull_size)

  require 0 <= count <= after.size.ceil_div(pull_size),
    before.size == after.size,
    are_tallies(tallies, count, before, after, active)

  claim every lane in 0..64 {
    tallied(tallies[..count], lane) == count_new(before, after, 0, end, lane)
  }

  claim tallies[..count].sum(found => found.left) >= 0
  claim if tallies[..count].sum(found => found.left) == 0 {
    every node in 0..end { after[node] == active }
  }

  if count > 0 {
    start = (count - 1) * pull_size
    tallies_add_up(tallies, count - 1, before, after, active)
    prove every lane in 0..64 {
      tallies[count - 1].counts[lane] == count_new(before, after, start, end, lane)
    } by {
      new_count_of_a_part(before, after, count - 1, end - start, lane)
    }
  }
}

spec fn byte_of(word: u64, byte: Int) -> Int {
  if 0 <= byte < 8 { (word >> (8 * byte)) & 255 } else { 0 }
}

spec fn byte_for(sums: [u64; 8], lane: Int) -> Int {
  if 0 <= lane < 64 { byte_of(sums[lane % 8], lane / 8) } else { 0 }
}

// No byte is full, so none carries into the next.
proof fn bytes_count_apart(sum: u64, lanes: u64, bit: Int, byte: Int) {
  require 0 <= bit < 8, 0 <= byte < 8, every other in 0..8 { byte_of(sum, other) < 255 }
  claim byte_of(sum +% ((lanes >> bit) & low_bits), byte)
    == byte_of(sum, byte) + Int(has_bit(lanes, 8 * byte + bit)) by bits
}

proof fn lanes_are_counted(before: [u64; 8], sums: [u64; 8], lanes: u64) {
  require every lane in 0..64 { byte_for(before, lane) < 255 }
  require every bit in 0..8 { sums[bit] == before[bit] +% ((lanes >> bit) & low_bits) }
  claim every lane in 0..64 {
    byte_for(sums, lane) == byte_for(before, lane) + Int(has_bit(lanes, lane))
  } by {
    bytes_count_apart(before[lane % 8], lanes, lane % 8, lane / 8)
  }
}
