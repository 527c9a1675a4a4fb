// Networks that are easy to build in any language, so that other programs can supply their answers.
import netcenter { Link }

// A social network. Each newcomer has a few links, and prefers the nodes that have many already.
pub fn portable_social(size: Int, max_length: Int, links_each: Size = 3) -> List<Link> {
  var state = 1, ends: List<Int> = [0], links = List<Link>()
  for from in 1..size {
    for _ in 0..links_each {
      to = ends[draw(edit state) % ends.size]
      links.push(Link { from, to, length: draw(edit state) % max_length + 1 })
    }

    for link in links.last_items(links_each) { ends.extend([from, link.to]) }
  }

  links
}

// A square grid of streets.
pub fn portable_grid(width: Int, max_length: Int) -> List<Link> {
  var state = 1, links = List<Link>()
  for from in 0..width * width {
    if from % width > 0 {
      links.push(Link { from, to: from - 1, length: draw(edit state) % max_length + 1 })
    }

    if from >= width {
      links.push(Link { from, to: from - width, length: draw(edit state) % max_length + 1 })
    }
  }

  links
}

// Links between any two nodes, such as ferries.
pub fn portable_ferries(size: Int, count: Size, length: Int) -> List<Link> {
  var state = 1
  List.filled_by(count, _ => Link {
    from: draw(edit state) % size,
    to: draw(edit state) % size,
    length,
  })
}

// A hub and its spokes.
pub fn portable_hub(size: Int, max_length: Int) -> List<Link> {
  var state = 1
  List.filled_by(size - 1, at => Link {
    from: at + 1,
    to: 0,
    length: draw(edit state) % max_length + 1,
  })
}

// A ring of hubs, with each of the other nodes on a spoke from one of them.
pub fn portable_ring_of_hubs(size: Int, hubs: Int, max_length: Int) -> List<Link> {
  var state = 1
  List.filled_by(size, from => Link {
    from,
    to: if from < hubs { (from + 1) % hubs } else { draw(edit state) % hubs },
    length: draw(edit state) % max_length + 1,
  })
}

fn draw(edit state: Int) -> Int {
  state = state * 48_271 % 2_147_483_647
  state
}
