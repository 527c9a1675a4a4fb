import ./adjacency { Link }
import ./helpers { connected }

fn search_line(source: Int) -> Search {
  Search.new(connected(5, List.filled_by(4, node => Link { from: node, to: node + 1 })), source)
}

fn unknown() -> List<Bounds> { List.filled(5, Bounds { low: 0, high: 99 }) }

test "searches from an end and the middle of a line settle the far end's eccentricity" {
  var known = unknown()
  narrow_eccentricities(edit known, 0, search_line(0))
  expect known.map(bounds => "{bounds}") == ["4", "3 to 5", "2 to 6", "3 to 7", "4 to 8"]
  narrow_eccentricities(edit known, 0, search_line(2))
  expect known.map(bounds => "{bounds}") == ["4", "3", "2", "3", "4"]
}

test "one search from the end of a line gives the true totals as lower bounds" {
  var known = unknown()
  narrow_totals(edit known, 0, search_line(4), Bands.new(search_line(4)))
  expect known.map(bounds => "{bounds}") == ["10 to 22", "7 to 19", "6 to 16", "7 to 13", "10"]
}
