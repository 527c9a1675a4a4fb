import random
import ./adjacency { Link }
import ./bench/shapes { Shape }
import ./helpers { build, distances }
import ./network { Piece }

fn check_fan(piece: Piece, fan: Fan, groups: [List<Int>], effort: Int) {
  match fan.width {
    :bits16 => check_lanes<u16>(piece, fan, groups, effort)
    :bits32 => check_lanes<u32>(piece, fan, groups, effort)
    :bits64 => check_lanes<Long>(piece, fan, groups, effort)
  }
}

fn check_lanes<W: Word>(piece: Piece, fan: Fan, groups: [List<Int>], effort: Int) {
  labels = fan.search<W>(groups, effort)
  eccentricities = fan.eccentricities(labels)
  sums = fan.sums(labels, List.filled_by(piece.nodes.size, node => u8(node % 2)))
  for lane, group in groups {
    apart = group.map(number => distances(piece.search(fan.nodes[number])))
    nearest = List.filled_by(piece.nodes.size, node => apart.map(row => row[node]).min() else 0)
    expect fan.numbers.map(number => fan.distance(number, labels[number][lane].int())) == nearest
    expect eccentricities[lane] == nearest.max()
    expect sums[lane][0] == nearest.chunks(2).list().sum(pair => pair[0])
      and sums[lane].sum() == nearest.sum()
  }
}

test "a fan finds what its searches would singly, whether or not it gives up on its passes" {
  // With long lengths and no reach, the labels only have room for a few nodes, or just one.
  (shape, max_length) = each(
    (Shape.streets, 1),
    (:streets, 100),
    (:social, 100),
    (:social, 40_000),
    (:streets, 1 << 40),
    (:social, 1 << 40),
  )
  piece = build(400, shape.links(400, max_length), 2).pieces[0]
  fan = Fan.new(piece.links, piece.search(5), piece.nodes.size / 2, each(0, piece.distance_limit))
  var rng = random.new(1)
  groups = List.filled_by(
    each(3, lane_count),
    lane => List.filled_by(1 + lane % 3, _ => rng.below(fan.near_count)),
  )
  check_fan(piece, fan, groups, each(0, lane_count))
}

test "a fan is right from the very edge of the largest radius that its labels hold" {
  // Node 0 is central. The links between its neighbors add about as much as a label can hold.
  max_label = each(65_535, 4_294_967_295)
  max_radius = max_label / 2
  spoke = each(max_radius - 1, max_radius, max_radius + 1)
  var links = List.filled_by(6, at => Link { from: 0, to: at + 1, length: spoke - at / 3 })
  for at, length in [2 * spoke - 1, 2 * spoke, max_label, max_label + 1, 1 << 40] {
    links.push(Link { from: at + 1, to: at + 2, length })
  }

  piece = build(7, links, 8).pieces[0]
  reach = each(max_radius, spoke)
  fan = Fan.new(piece.links, piece.search(0), 7, reach)
  expect fan.near_count == if spoke > reach { 4 } else { 7 }
  expect (fan.width.max_value == max_label) == (reach <= max_radius)
  check_fan(
    piece,
    fan,
    List.filled_by(fan.near_count, number => [number].list()),
    each(0, lane_count),
  )
}

test "a fan is right with the largest labels on so many nodes that their sums outgrow 32 bits" {
  // From one spoke of a star, every other has the largest label, and so has the tail of each.
  max_radius = each(32_767, 2_147_483_647)
  size = (1 << 17) + 5000
  links = List.filled_by(size - 1, at => if at < 3000 {
    Link { from: 0, to: at + 1, length: max_radius }
  } else {
    Link { from: at - 2999, to: at + 1 }
  })

  piece = build(size, links, size + 1).pieces[0]
  check_fan(
    piece,
    Fan.new(piece.links, piece.search(0), 3001, max_radius),
    [[1], [2, 3000]],
    lane_count,
  )
}

// Searches from the nodes with some of the fan's numbers, and may follow each arc `effort` times on
// average.
fn search_within(fan: Fan, numbers: [Int], effort: Int) {
  tested claim Fan.settle_lane.calls.size == 0

  _ = fan.search<u16>(numbers.map(number => [number].list()), effort)
}

// Giving up makes no answer wrong and takes no more searches, but it takes far longer.
test "a fan settles a street map of any size in a few passes, even from the edge of its radius" {
  set_time_limit(120s)
  (shape, width) = each((Shape.grid, 100), (:streets, 300), (:grid, 300), (:grid, 600))
  network = build(width * width, shape.links(width * width, 100), 2)
  (piece, middle) = (network.pieces[0], network.place(width * (width + 1) / 2))
  expect middle.piece == 0
  fan = Fan.new(piece.links, piece.search(middle.position), piece.nodes.size / 16, 100)
  search_within(fan, List.filled_by(lane_count, at => fan.near_count * (127 - at) / 128), 5)
}
