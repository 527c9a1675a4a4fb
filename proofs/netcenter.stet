// The terms that a survey's claims use, and why named nodes stay settled.
part of netcenter

// Whether each piece's bounds answer the request. proved.stet has a law on what that comes to.
spec fn have_met(pieces: [Progress], request: Request) -> Bool {
  every piece in pieces { piece.known.has_met(request) }
}

spec fn has_only_narrowed(after: [Progress], before: [Progress]) -> Bool {
  after.size == before.size
    and every index in 0..after.size { after[index].known.is_within(before[index].known) }
}

spec fn Survey.has_settled(self, node: Int) -> Bool {
  0 <= node < @network.node_count()
    and @progress.get(@network.place(node).piece) is some(piece)
    and piece.known.has_settled(@network.place(node).position)
}

// A node that's listed twice counts once.
spec fn Survey.count_unsettled(self, nodes: [Int]) -> Int {
  last = nodes.last() else return 0
  earlier = nodes[..nodes.size - 1]
  @count_unsettled(earlier) + if earlier.has(last) or @has_settled(last) { 0 } else { 1 }
}

proof fn settled_nodes_stay_settled(before: Survey, after: Survey) {
  require has_only_narrowed(after.progress, before.progress),
    identical(after.network, before.network)
  claim every node: Int {
    if before.has_settled(node) { after.has_settled(node) }
  }
}
