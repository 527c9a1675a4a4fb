// Why the sectors' bounds are true, in spite of their rounding.
part of sectors

spec fn size_of(sector_of: [u8], sector: Int) -> Int { sector_of.count(other => other == sector) }

spec fn divides(
  links: Adjacency,
  sector_of: [u8],
  sizes: [u32; sector_count],
  scale: Scale,
) -> Bool {
  sector_of.size == links.node_count
    and (every sector in sector_of { sector < sector_count })
    and (every sector in 0..sector_count { sizes[sector] == size_of(sector_of, sector) })
    and (scale.up == 0 or scale.down == 0)
}

spec fn Scale.scaled(self, distance: Int) -> Int {
  opaque
  (distance >> @down) << @up
}

spec fn Scale.is_mean(self, mean: Int, sum: Int, size: Int) -> Bool {
  opaque
  sum < 0 or mean == ((sum << @up) >> @down) / max(1, size)
}

// Whether a true number is at most a scaled one, and the other way around.
spec fn Scale.is_at_most(self, plain: Int, scaled: Int) -> Bool {
  plain * (1 << @up) <= scaled * (1 << @down)
}

spec fn Scale.is_at_least(self, plain: Int, scaled: Int) -> Bool {
  plain * (1 << @up) >= scaled * (1 << @down)
}

spec fn gap(a: Int, b: Int) -> Int { max(a - b, b - a) }

spec fn is_low(
  links: Adjacency,
  sector_of: [u8],
  scale: Scale,
  node: Int,
  sector: Int,
  least: Int,
) -> Bool {
  opaque
  scale.is_at_least(
    sector_total(links, sector_of, sector, node),
    max(0, least - 1) * size_of(sector_of, sector),
  )
}

spec fn are_low(links: Adjacency, sector_of: [u8], scale: Scale, node: Int, least: Means) -> Bool {
  every sector in 0..sector_count { is_low(links, sector_of, scale, node, sector, least[sector]) }
}

spec fn weighted(least: Means, sizes: [u32; sector_count], count: Int) -> Int {
  if not 0 < count <= sector_count { return 0 }
  weighted(least, sizes, count - 1) + max(0, least[count - 1] - 1) * sizes[count - 1]
}

// The triangle inequality, added up over a sector.
proof fn sector_is_beyond_the_gap(
  links: Adjacency,
  sector_of: [u8],
  sector: Int,
  source: Int,
  node: Int,
) {
  require links.is_piece(),
    links.has_node(source),
    links.has_node(node),
    sector_of.size <= links.node_count
  claim sector_total(links, sector_of, sector, source) >= 0
  claim gap(
    sector_total(links, sector_of, sector, source),
    size_of(sector_of, sector) * links.distance(source, node),
  ) <= sector_total(links, sector_of, sector, node)

  if sector_of.size > 0 {
    last = sector_of.size - 1
    sector_is_beyond_the_gap(links, sector_of[..last], sector, source, node)
    by_way_of(links, source, node, last)
    sector_total_grows(links, sector_of, sector, source)
  }
}

proof fn sector_total_grows(links: Adjacency, sector_of: [u8], sector: Int, node: Int) {
  spec last = sector_of.size - 1

  require sector_of.size > 0

  claim sector_total(links, sector_of, sector, node)
    == sector_total(links, sector_of[..last], sector, node)
      + if sector_of[last] == sector { links.distance(node, last) } else { 0 }
}

// `up` and `down` are the scale's factors, and the requirements say how each number was rounded.
proof fn rounding_loses_under_one(
  up: Int,
  down: Int,
  size: Int,
  sum: Int,
  distance: Int,
  mean: Int,
  scaled: Int,
) {
  require up > 0, down > 0, size > 0
  require mean * size * down <= sum * up < (mean + 1) * size * down
  require scaled * down <= distance * up < (scaled + 1) * down
  claim max(0, gap(mean, scaled) - 1) * size * down <= gap(sum, size * distance) * up
}

proof fn mean_is_rounded_down(scale: Scale, mean: Int, sum: Int, size: Int) {
  require scale.is_mean(mean, sum, size), sum >= 0, size > 0
  claim mean * size * (1 << scale.down)
    <= sum * (1 << scale.up)
    < (mean + 1) * size * (1 << scale.down)
}

proof fn gap_is_low(
  links: Adjacency,
  sectors: Sectors,
  source: Int,
  means: Means,
  node: Int,
  sector: Int,
) {
  spec (sector_of, scale) = (sectors.sector_of, sectors.scale)
  spec least = gap(means.get(sector) else 0, scale.scaled(links.distance(source, node)))

  require links.is_piece(),
    divides(links, sector_of, sectors.sizes, scale),
    sectors.are_means(links, source, means)
  require links.has_node(node), 0 <= sector < sector_count

  claim is_low(links, sector_of, scale, node, sector, least)

  (size, sum, distance) = (
    size_of(sector_of, sector),
    sector_total(links, sector_of, sector, source),
    links.distance(source, node),
  )
  sector_is_beyond_the_gap(links, sector_of, sector, source, node)
  if size > 0 {
    mean_is_rounded_down(scale, means[sector], sum, size)
    rounding_loses_under_one(
      1 << scale.up,
      1 << scale.down,
      size,
      sum,
      distance,
      means[sector],
      scale.scaled(distance),
    )
  }
}

proof fn gaps_are_low(
  links: Adjacency,
  sectors: Sectors,
  sources: [Int],
  means: [Means],
  node: Int,
  before: Means,
  after: Means,
) {
  require links.is_piece(),
    divides(links, sectors.sector_of, sectors.sizes, sectors.scale),
    links.has_node(node)
  require sources.size == means.size,
    every at in 0..means.size { sectors.are_means(links, sources[at], means[at]) }
  require are_low(links, sectors.sector_of, sectors.scale, node, before)
  require every sector in 0..sector_count {
    after[sector] == before[sector] or any at in 0..means.size {
      after[sector]
        == gap(means[at][sector], sectors.scale.scaled(links.distance(sources[at], node)))
    }
  }

  claim are_low(links, sectors.sector_of, sectors.scale, node, after)

  prove every sector in 0..sector_count {
    every at in 0..means.size {
      is_low(
        links,
        sectors.sector_of,
        sectors.scale,
        node,
        sector,
        gap(means[at][sector], sectors.scale.scaled(links.distance(sources[at], node))),
      )
    }
  } by {
    gap_is_low(links, sectors, sources[at], means[at], node, sector)
  }
}

pub proof fn sectors_have_the_total(links: Adjacency, sector_of: [u8], node: Int) {
  require sector_of.size == links.node_count, every sector in sector_of { sector < sector_count }
  claim range_list(0, sector_count).sum(sector => sector_total(links, sector_of, sector, node))
    == links.total(node)

  (sectors, nodes) = (range_list(0, sector_count), range_list(0, sector_of.size))
  prove every other in nodes {
    sectors.sum(sector => if (sector_of.get(other) else 0) == sector {
      links.distance(node, other)
    } else {
      0
    }) == links.distance(node, other)
  } by {
    sum_differs_at(
      sectors,
      sector_of[other],
      sector => if (sector_of.get(other) else 0) == sector {
        links.distance(node, other)
      } else {
        0
      },
      _ => 0,
    )
  }

  sum_by_rows_or_columns(
    sectors,
    nodes,
    (sector, other) => if (sector_of.get(other) else 0) == sector {
      links.distance(node, other)
    } else {
      0
    },
    sector => sector_total(links, sector_of, sector, node),
    other => links.distance(node, other),
  )
}

proof fn first_sectors_add_up(
  links: Adjacency,
  sector_of: [u8],
  sizes: [u32; sector_count],
  scale: Scale,
  node: Int,
  least: Means,
  count: Int,
) {
  require divides(links, sector_of, sizes, scale),
    are_low(links, sector_of, scale, node, least),
    0 <= count <= sector_count
  claim scale.is_at_least(
    range_list(0, count).sum(sector => sector_total(links, sector_of, sector, node)),
    weighted(least, sizes, count),
  )

  if count > 0 {
    first_sectors_add_up(links, sector_of, sizes, scale, node, least, count - 1)
    unfold is_low(links, sector_of, scale, node, count - 1, least[count - 1])
  }
}

proof fn sectors_add_up(
  links: Adjacency,
  sector_of: [u8],
  sizes: [u32; sector_count],
  scale: Scale,
  node: Int,
  least: Means,
) {
  require divides(links, sector_of, sizes, scale), are_low(links, sector_of, scale, node, least)
  claim scale.is_at_least(links.total(node), weighted(least, sizes, sector_count))

  first_sectors_add_up(links, sector_of, sizes, scale, node, least, sector_count)
  sectors_have_the_total(links, sector_of, node)
}
