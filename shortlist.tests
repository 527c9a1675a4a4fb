test "a shortlist is the start of a stable sort" {
  (size, limit) = (each(0, 50, 2 * scan_size + 1), each(1, 7))
  keys = List.filled_by(size, node => node * 7919 % 1009)
  eligible = List.filled_by(size, node => node).filter(node => node % 3 > 0)
  best =
    shortlist(size, limit, node => node % 3 > 0, node => keys[node] / 9, node => (0, keys[node]))
  expect best.nodes == eligible.sorted_by(node => keys[node]).first_items(limit)
  expect best.count == eligible.size
}
