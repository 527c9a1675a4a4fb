import ./adjacency { Link }
import ./helpers { build }

test "indirect searches only need room once there have been extras" {
  piece = build(9, List.filled_by(8, from => Link { from, to: from + 1 }), 2).pieces[0]
  known = Known.new(piece)
  var quota = Quota.new()
  expect quota.has_room(0, piece, known, 1) and not quota.has_room(1, piece, known, 1)
  expect not quota.grant_repeats(1, piece, known, 1)
  quota.note_groups([[0], [1]])
  expect quota.allows_indirect(4, piece, known, 1)

  quota.note_groups([[0], [1, 2]])
  expect not quota.allows_indirect(4, piece, known, 1)
}
