// Keeps a large piece within one search for each node.
//
// A search from an open node settles it, so those alone never pass the quota. But an extra search,
// which is from a group or from a hub for the second time, may settle nothing. So there's only room
// for one if a search would still be left for each node that's open.
import ./known { Known }
import ./network { Piece }
import ./ranking { Top }

pub type Quota {
  pub readonly used: Size = 0,  // A search that only traces a path doesn't count.
  has_extras: Bool = false,
}

pub fn Quota.new() -> Quota { Quota {} }

pub fn Quota.spend(edit self, count: Size) { @used += count }

// Whether `count` searches could settle nothing. This takes a pass over the nodes.
pub fn Quota.has_room(self, count: Int, piece: Piece, known: Known, top: Top) -> Bool {
  @used + count + known.open_count(top) <= piece.nodes.size
}

// Whether `count` searches may be from nodes that aren't open, as follow-ups and indirect batches
// are. Each of those nodes has a search of its own to spend, unless the extras have taken it.
pub fn Quota.allows_indirect(self, count: Int, piece: Piece, known: Known, top: Top) -> Bool {
  not @has_extras or @has_room(count, piece, known, top)
}

// Whether hubs may be searched from again, which takes room for `count`. If so, they're extras.
pub fn Quota.grant_repeats(edit self, count: Int, piece: Piece, known: Known, top: Top) -> Bool {
  is_granted = @has_room(count, piece, known, top)
  @has_extras |= is_granted
  is_granted
}

// Takes in the sources of a round, of which any with several nodes is an extra.
pub fn Quota.note_groups(edit self, groups: [List<Int>]) {
  @has_extras |= groups.any(group => group.size > 1)
}
