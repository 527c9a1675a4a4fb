import ./adjacency { Link }
import ./bench/portable { portable_grid, portable_hub, portable_social }
import ./helpers { build }

fn strategy_for(size: Int, links: [Link]) -> Strategy {
  Strategy.of(build(size, links, 1000).pieces[0])
}

test "a piece's strategy goes by its shape and its lengths" {
  expect strategy_for(2000, portable_hub(2000, 100)) == :tree
  expect strategy_for(999, portable_social(999, 100)) == :small
  expect strategy_for(10_000, portable_grid(100, 100)) == :deep
  expect strategy_for(2000, portable_social(2000, 4)) == :uneven
  expect strategy_for(2000, portable_social(2000, 3)) == :even
  expect strategy_for(2000, portable_social(2000, 1)) == :batched
}

test "a piece that suits batches has its leaves bounded once they're half of it" {
  (others, expected) = each((1000, Strategy.star_like), (1001, :batched))
  chain = List.filled_by(others - 2, at => Link { from: at + 1, to: at + 2 })
  expect strategy_for(2000, portable_hub(2000, 1) + chain) == expected
}
