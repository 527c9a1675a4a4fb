// Why what a sweep takes from a fan's labels is true.
part of sweep

pub spec fn are_true(links: Adjacency, sectors: Sectors?) -> Bool {
  if sectors is some(found) { found.is_true(links) }
}

spec fn source_of(fan: Fan, group: [Int]) -> Int { fan.nodes.get(group.first() else 0) else 0 }

spec fn are_low(links: Adjacency, fan: Fan, open: [Int], least_totals: [Int]) -> Bool {
  least_totals.size == open.size and every at in 0..open.size {
    least_totals[at] <= max(0, links.total(fan.nodes.get(open[at]) else 0))
  }
}

spec fn Lane.is_true(self, links: Adjacency, fan: Fan, sectors: Sectors?, group: [Int]) -> Bool {
  source = source_of(fan, group)
  if group.size == 1 {
    0 <= group[0] < fan.nodes.size
      and @eccentricity == links.eccentricity(source)
      and @sums.sum() == links.total(source)
      and if sectors is some(found) {
        (every sector in 0..sector_count {
          @sums[sector] == sector_total(links, found.sector_of, sector, source)
        })
          and @labels.size() == found.watched().size
          and every place, node in found.watched() {
            fan.found(fan.numbers.get(node) else 0, @labels.found(place))
              == links.distance(source, node)
          }
      }
  }
}

// Whether a lane's total bounds each node's, as `Fan.least_total` takes it to.
spec fn is_total_of<W: Word>(
  links: Adjacency,
  fan: Fan,
  labels: [Label<W>],
  lane: Int,
  total: Int,
) -> Bool {
  every number in 0..fan.nodes.size {
    total - fan.nodes.size * fan.found_in(labels, lane, number) <= links.total(fan.nodes[number])
  }
}

// A sum over all the nodes is the same in the fan's order.
proof fn sum_by_number(fan: Fan, value: fn(Int) -> Int) {
  spec all = range_list(0, fan.nodes.size)

  require fan.is_numbering(fan.nodes.size)

  claim all.sum(number => value(fan.nodes.get(number) else 0)) == all.sum(value)

  prove every number in all {
    all.sum(node => if (fan.nodes.get(number) else 0) == node { value(node) } else { 0 })
      == value(fan.nodes[number])
  } by {
    sum_differs_at(
      all,
      fan.nodes[number],
      node => if (fan.nodes.get(number) else 0) == node { value(node) } else { 0 },
      _ => 0,
    )
  }

  prove every node in all {
    all.sum(number => if (fan.nodes.get(number) else 0) == node { value(node) } else { 0 })
      == value(node)
  } by {
    sum_differs_at(
      all,
      fan.numbers[node],
      number => if (fan.nodes.get(number) else 0) == node { value(node) } else { 0 },
      _ => 0,
    )
  }

  sum_by_rows_or_columns(
    all,
    all,
    (number, node) => if (fan.nodes.get(number) else 0) == node { value(node) } else { 0 },
    number => value(fan.nodes.get(number) else 0),
    value,
  )
}

proof fn sectors_have_the_lane<W: Word>(
  fan: Fan,
  labels: [Label<W>],
  sector_list: [u8],
  lane: Int,
  count: Int,
) {
  spec sectors = range_list(0, sector_count)

  require count >= 0, every sector in sector_list { sector < sector_count }

  claim sectors.sum(sector => fan.sum_in(labels, sector_list, lane, sector, count))
    == range_list(0, count).sum(number => fan.found_in(labels, lane, number))

  if count > 0 {
    sectors_have_the_lane(fan, labels, sector_list, lane, count - 1)
    sum_differs_at(
      sectors,
      fan.sector_at(sector_list, count - 1),
      sector => fan.sum_in(labels, sector_list, lane, sector, count),
      sector => fan.sum_in(labels, sector_list, lane, sector, count - 1),
    )
  }
}

proof fn lane_bounds_a_total<W: Word>(
  links: Adjacency,
  fan: Fan,
  labels: [Label<W>],
  lane: Int,
  group: [Int],
  number: Int,
) {
  spec total = range_list(0, fan.nodes.size).sum(other => fan.found_in(labels, lane, other))

  require fan.is_true(links),
    fan.is_true_lane(links, labels, lane, group),
    0 <= number < fan.nodes.size

  claim total - fan.nodes.size * fan.found_in(labels, lane, number)
    <= links.total(fan.nodes[number])
  claim if group.size == 1 and group[0] == number { total == links.total(fan.nodes[number]) }

  node = fan.nodes[number]
  sum_by_number(fan, other => links.distance(node, other))
  prove every count in 0..fan.nodes.size + 1 {
    range_list(0, count).sum(other => fan.found_in(labels, lane, other))
        - count * fan.found_in(labels, lane, number)
      <= range_list(0, count).sum(other => links.distance(node, fan.nodes.get(other) else 0))
  }
}

proof fn lane_has_the_sector<W: Word>(
  links: Adjacency,
  fan: Fan,
  labels: [Label<W>],
  lane: Int,
  group: [Int],
  sector_list: [u8],
  sector: Int,
) {
  require fan.is_true(links),
    fan.is_true_lane(links, labels, lane, group),
    group.size == 1,
    sector_list.size == links.node_count
  claim fan.sum_in(labels, sector_list, lane, sector, labels.size)
    == sector_total(links, sector_list, sector, source_of(fan, group))

  source = source_of(fan, group)
  sum_by_number(fan, node => if (sector_list.get(node) else 0) == sector {
    links.distance(source, node)
  } else {
    0
  })

  prove every count in 0..labels.size + 1 {
    fan.sum_in(labels, sector_list, lane, sector, count)
      == range_list(0, count).sum(number => if fan.sector_at(sector_list, number) == sector {
        links.distance(source, fan.nodes.get(number) else 0)
      } else {
        0
      })
  }
}

proof fn lane_is_true<W: Word>(
  links: Adjacency,
  fan: Fan,
  sectors: Sectors?,
  labels: [Label<W>],
  at: Int,
  group: [Int],
  lane: Lane,
) {
  spec sector_list = sector_of(sectors)

  require fan.is_true(links),
    are_true(links, sectors),
    fan.is_true_lane(links, labels, at, group),
    fan.is_greatest(labels, at, lane.eccentricity)
  require every sector in 0..sector_count {
    lane.sums[sector] == fan.sum_in(labels, sector_list, at, sector, labels.size)
  }

  require if sectors is some(found) {
    lane.labels.size() == found.watched().size and every place, node in found.watched() {
      lane.labels.found(place) == label_in(labels, at, fan.numbers.get(node) else 0)
    }
  }

  claim lane.is_true(links, fan, sectors, group),
    is_total_of(links, fan, labels, at, lane.sums.sum())

  sectors_have_the_lane(fan, labels, sector_list, at, labels.size)
  prove lane.sums.sum()
    == range_list(0, labels.size).sum(number => fan.found_in(labels, at, number))
  prove every number in 0..labels.size {
    lane.sums.sum() - fan.nodes.size * fan.found_in(labels, at, number)
      <= links.total(fan.nodes[number])
  } by {
    lane_bounds_a_total(links, fan, labels, at, group, number)
  }

  if group.size == 1 {
    source = source_of(fan, group)
    lane_bounds_a_total(links, fan, labels, at, group, group[0])
    eccentricity_is_greatest(links, source)
    prove fan.found_in(labels, at, fan.numbers[links.farthest(source)])
      == links.eccentricity(source)
    if sectors is some(found) {
      prove every sector in 0..sector_count {
        lane.sums[sector] == sector_total(links, found.sector_of, sector, source)
      } by {
        lane_has_the_sector(links, fan, labels, at, group, found.sector_of, sector)
      }
    }
  }
}
