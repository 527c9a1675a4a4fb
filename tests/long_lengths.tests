// Social networks whose lengths have many digits, with answers that were worked out elsewhere.
import netcenter { Link, Network, measure }
import ../bench/portable { portable_social }
import ../helpers { scaled }
import ./networks { social }

test "the social network is the one that the answers for long lengths are for" {
  links = portable_social(20_000, 1_000_000)
  expect links.first() == Link { from: 1, to: 0, length: 605_795 }
  expect links.last() == Link { from: 19_999, to: 340, length: 151_534 }
}

test "a median with lengths of six digits takes under 2,000 searches" {
  set_time_limit(120s)
  piece = measure(social(1_000_000), [:median], budget: 1999)[0]
  expect piece.median.exact() == [1] and piece.least_total.exact() == 12_471_082_082
}

test "a median with lengths of four digits, or 100 times those, takes under 2,000 searches" {
  set_time_limit(120s)
  factor = each(1, 100)
  network = Network.weighted(20_000, scaled(portable_social(20_000, 10_000), factor))
  piece = measure(network, [:median], budget: 1999)[0]
  expect piece.median.exact() == [0] and piece.least_total.exact() == factor * 116_110_575
}

test "all five goals, with lengths of six digits" {
  set_time_limit(120s)
  piece = measure(social(1_000_000))[0]
  expect piece.diameter.exact() == 3_217_006 and piece.rim.exact() == [11_066, 19_601]
  expect piece.radius.exact() == 1_653_820 and piece.center.exact() == [109]
  expect piece.median.exact() == [1] and piece.least_total.exact() == 12_471_082_082
}

test "all five goals, with lengths of nine digits" {
  set_time_limit(120s)
  piece = measure(Network.weighted(5000, portable_social(5000, 1_000_000_000)))[0]
  expect piece.diameter.exact() == 2_687_218_690 and piece.rim.exact() == [2844, 3359]
  expect piece.radius.exact() == 1_372_596_236 and piece.center.exact() == [1]
  expect piece.median.exact() == [0] and piece.least_total.exact() == 2_301_672_394_642
}
