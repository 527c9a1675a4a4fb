import ./adjacency { Link }
import ./bench/portable { portable_ferries, portable_grid, portable_social }
import ./helpers { build }

fn described(size: Int, links: [Link]) -> Text {
  piece = build(size, links, 1000).pieces[0]
  batches = if piece.suits_batches() { ", batches" } else { "" }
  "{piece.shape.kind()}, {piece.shape.node_order()}{batches}"
}

test "a piece's kind goes by its size and its levels" {
  expect described(999, portable_social(999, 1)) == "small, ascending"
  expect described(1000, portable_social(1000, 1)) == "shallow, hubs_first, batches"
  expect described(1000, portable_social(1000, 100)) == "shallow, hubs_first"
  expect described(10_000, portable_grid(100, 100)) == "deep, as_walked"
}

test "a chain of outliers leaves a piece shallow, but rules out batches" {
  chain = List.filled_by(30, at => Link { from: 999 + at, to: 1000 + at })
  expect described(1030, portable_social(1000, 1) + chain) == "shallow, hubs_first"
}

test "long ferries give a street map few levels, but its paths show that it's deep" {
  links = portable_grid(100, 100) + portable_ferries(10_000, 500, 4000)
  expect described(10_000, links) == "deep, hubs_first"
}
