# netcenter
A Stet package that finds a network's exact diameter, radius, center, rim and most central nodes. It searches from a few well-chosen nodes, and uses each search to bound all the others, so it usually needs far fewer searches than there are nodes.

Add it to your project with `stet add DIR local/netcenter`, where DIR is this folder.

```stet
import local/netcenter { Network, Survey, measure, measure_top }

fn main() {
  network = Network.unweighted(6, [(0, 1), (1, 2), (2, 3), (3, 4), (3, 5)])

  // There's a report for each connected piece, largest first.
  for piece in measure(network) {
    Console.print("{piece.diameter} along {piece.path}")  // 4 along [0, 1, 2, 3, 5]
    Console.print("{piece.center} {piece.rim} {piece.median}")  // [2] [0, 4, 5] [2, 3]
  }

  // A survey can stop early with ranges, and carry on later.
  var survey = Survey.new(network)
  _ = survey.run([:diameter], budget: 1)
  Console.print("{survey.reports()[0].diameter}")  // 4 to 8
  _ = survey.run([:diameter])
  Console.print("{survey.reports()[0].diameter}")  // 4

  // The three most central nodes, in order. Without a budget, the answer is always exact.
  ranking = measure_top(network, 3)[0].ranking
  for entry in ranking.exact() else panic("there's no budget") {
    Console.print("{entry.node} ({entry.rank}, {entry.total})")  // 2 (1, 8), 3 (1, 8), 1 (3, 10)
  }

  // A survey can work toward a top k too, and be read for any k at any time.
  _ = survey.run_top(3, [:center], budget: 50)
  Console.print("{survey.rankings(2)[0].cutoff}")  // 8

  // Exact values for the nodes that you name, with at most one search each.
  _ = survey.run_nodes([4, 1])
  Console.print("{survey.eccentricity(4)} {survey.total(4)}")  // 4 12
}
```

Nodes are numbered from 0, and links go both ways. For lengths, use `Network.weighted(count, [Link { from, to, length }])`. They're whole numbers from 0 up, so scale any fractions. So that sums fit in 64 bits, a piece is refused if its links add up to more than 10^18, or if its size times its lowest node's eccentricity does. You can close a link by giving it a huge length, within that sum. Bad input fails with an `InvalidNetwork`. demo/main.stet has named nodes and lengths.

## What you get
A node's *eccentricity* is its greatest distance to any node of its piece, and its *total* is the sum of its distances to them all.

| In a report | What it is | The goal that settles it |
|-|-|-|
| `diameter`, `path` | The greatest eccentricity, and a shortest path of length `diameter.low` | `:diameter` or `:rim` |
| `radius` | The least eccentricity | `:radius` or `:center` |
| `rim` | The nodes whose eccentricity is the diameter | `:rim` |
| `center` | The nodes whose eccentricity is the radius | `:center` |
| `median`, `least_total` | All the nodes that tie for the smallest total, and that total | `:median` |
| `nodes`, `searches` | The piece's nodes, and how many searches it has had | |

Each measurement is a `Bounds`, with a `low` and a `high`. Each set is a `NodeSet`, which lists the nodes that are `certain` and those that are still `undecided`. On either, `exact()` returns the answer, or none if it isn't known yet.

`measure` and `Survey.run` both take a list of goals (all five by default) and a budget of searches (any Int from 0 up, and no limit by default). `run` returns `:finished` or `:out_of_budget`. A survey also has `eccentricity(node)`, `total(node)` and `piece_of(node)`.

## The top k
A node's *rank* is 1 plus the number of nodes in its piece with a smaller total, so ties share one, as in 1, 1, 3. A piece's *top k* is all its nodes of rank k or better. A tie is never cut, so there may be more than k, and the top 1 is the median. A k is any Int from 1 up.

`measure_top(network, k)` returns a `report` and a `ranking` for each piece, and `survey.run_top(k)` is the same request as a run. After k, both take goals (none by default, or `Goal.all` for the five) and a budget, which the goals and the top k share. `survey.rankings(k)` reads each piece's ranking, in the order of `reports()`. It makes no search, and takes about as long as sorting the nodes.

| In a ranking | What it is |
|-|-|
| `cutoff` | Bounds on the piece's k-th smallest total, or its greatest if it has fewer nodes |
| `entries` | Each node that isn't ruled out: its `node`, bounds on its `total` and its `rank`, and whether it `is_certain`. They go by the total's high bound, then its low bound, then by node |
| `exact()` | Each member's `node`, `rank` and `total`, or none until every entry is certain and has an exact total. By then the cutoff is exact too |

k and the goals can change between runs, and earlier work is kept. Once the top 100 has finished, asking next for the top 10 or the median takes no search.

## Named nodes
Most nodes are left with ranges, even once every goal is met. To compare a site of your own with the best one, name it. `survey.run_nodes(nodes)` *settles* each node in a list, which makes its `eccentricity(node)` and `total(node)` exact. It takes a budget like any other run, and returns `:finished` just when they're all settled.

It goes in the order of the list, whichever pieces the nodes are in. A node that's settled already takes no search, and any other takes at most one, so give the same list again to carry on after `:out_of_budget`. A node that doesn't exist is the caller's bug, and panics.

You can name nodes at any point, even after a budget has cut another run short. Their values show at once, and their searches narrow the other nodes' bounds, the reports and the rankings too.

## How many searches
Ask for just the goals that you need, since the median usually costs far more than the rest. These counts are from bench/main.stet, for 20,000 nodes, with equal lengths and (in brackets) lengths from 1 to 100.

| Network | Diameter | Radius | Rim | Center | Median | Top 10 | Top 100 |
|-|-:|-:|-:|-:|-:|-:|-:|
| Street map | 9 (13) | 13 (13) | 9 (13) | 14 (13) | 224 (240) | 305 (315) | 559 (623) |
| Tree | 6 (5) | 7 (9) | 15 (5) | 11 (9) | 1 (1) | 1 (1) | 1 (1) |
| Social, with hubs | 68 (5) | 3 (9) | 165 (5) | 131 (11) | 16 (901) | 303 (911) | 837 (1,285) |
| Uniformly random | 253 (128) | 133 (25) | 2,566 (129) | 133 (25) | 987 (5,765) | 2,535 (6,766) | 4,374 (8,845) |

The worst case is a network whose nodes are all alike, such as a ring, which takes a search from each. The median of a ring with a few random shortcuts can take nearly as many. So can that of many similar groups with few links between them: 100 social groups of 300 nodes, with equal lengths and joined by 1,500 random links, take about 29,900 searches.

Two more cases are dear in a large social network:
- **The rim, with equal lengths,** if thousands of nodes are on it or close to it. A million nodes with three links each and a rim of 11,674 take 84,000 searches and over a minute, against the 330 ms of the table below.
- **The diameter, with nearly equal lengths.** 400,000 nodes with lengths from 1,001 to 1,100 take 24,500 searches and three minutes, against 25 searches with lengths from 1 to 100.

A first look with a small budget is cheap: a later goal usually takes no more searches than it would in a new survey, give or take a few rounds.

A piece of 4,096 nodes or more makes its searches for goals or a top k in rounds: four on separate cores, or up to 128 that share their passes over the links, and so cost far less each. All of them count against a budget, and so does the extra search that such a round takes to trace a new longest path. Those in a round of more than four only move the bounds once the round is over, so give such a piece a budget of some hundreds if you can. The reports are the same on any number of cores.

## How fast
These times are from bench/load, on four cores. They cover building the network from its links, measuring it and reading the reports.

| Network | Nodes | Goals | Time |
|-|-:|-|-:|
| Street map, lengths from 1 to 100 | 1,000,000 | All but the median | 320 ms |
| Social, equal lengths | 1,000,000 | All but the median | 330 ms |
| Street map, lengths from 1 to 100 | 100,000 | All | 120 ms |
| Social, equal lengths | 100,000 | All | 35 ms |
| Social, lengths from 1 to 100 | 20,000 | All | 40 ms |
| Tree, lengths from 1 to 100 | 50,000 | All | 15 ms |
| Street map, lengths from 1 to 100 | 100,000 | Top 100 | 230 ms |
| Social, equal lengths | 100,000 | Top 100 | 140 ms |
| Social, lengths from 1 to 100 | 20,000 | Top 100 | 75 ms |

The top 100 usually takes one to three times as long as the median. The gap is wider in a social network whose lengths are equal or nearly so, since one hub settles its median quickly, while thousands of nodes are close to the cutoff. With equal lengths it's about 8 times at 100,000 nodes, and 35 times at a million (4,043 searches in 5.5 s, against 29 in 0.16 s). With lengths of 1 and 2 it's 15 to 30 times, and a million nodes take 13,102 searches and 100 s.

Named nodes are searched from one at a time, and each takes up to about twice as long as a bare search. Ten of them take 390 ms in the million-node street map, and 125 ms in the social network. From then on a large piece bounds its totals in each single search, as it does once a median is wanted, which adds about a third to those searches' time.

A street map's median keeps about in proportion to its size: a grid takes 1.3 s with a million nodes, 5 s with 3.2 million and 9 s with 4.4 million.

Number your nodes without gaps. Each unused number is a lone piece, which takes about 900 bytes across a network, a survey and its reports, so ten million take 9 GB.

A large piece drops any link that's over twice its lowest node's eccentricity, since no shortest path can use it. That makes building about five times as slow, and then the piece is as quick as if the link weren't there. Long links that stay, such as a ferry that's in use, slow it like any other long length.

Short lengths are quickest, so scale fractions no further than you need to. Searches slow down once lengths pass 4,095, or the longest times the number of nodes nears 2^32. But a median takes about as many searches in any unit, up to the longest lengths that a network accepts. Its shared searches keep 16 bits for each node, or 32 once a candidate is more than 32,767 from the middle, or 64 from 2^31 up. For a social network, each of those steps takes about one and a half times the time and memory. A network like a street map only takes a step once a single link is that long. But from lengths in the thousands up, its median can take far longer than with short ones: a grid of a million nodes takes 18 s with lengths up to 10,000, and minutes if they're spread over the powers of 2 up to a million.

## What's proved
These hold for any call that returns. They all assume that the network was built properly, so that its pieces have all your links that a shortest path could use, and each node is looked up in its own place. That's only tested (see below). A distance is the least length of any path, as truth.stet defines it. The main claims are on `measure`, `measure_top` and `Survey` in netcenter.stet. reports.stet says what they mean by a true report, and ranking.stet by a true ranking.
- **The bounds are true,** however early the work stops and however the goals change between runs. That covers each node's eccentricity and total, and the diameter, radius and least total, in pieces of any size.
- **No member of the center, rim or median is ruled out,** and each certain node is a member.
- **The path is a real shortest path,** and its length is `diameter.low`.
- **A finished answer is exact.** `measure` answers each of its goals exactly, unless it has a budget and has spent all of it. A run says `:finished` exactly when the bounds settle all its goals, and then its reports answer them exactly.
- **More work never widens a bound.** That's proved for each node's eccentricity and total, and for rankings, where it never unsettles a certain node or brings one back either. For reports it's only tested (see below).
- **A ranking is true,** for any k and however early the work stops. Each true rank, total and cutoff is within its bounds, each certain node belongs, and no node that belongs is left out. A survey's ranking says all that its bounds on the totals show.
- **A finished ranking is exact,** ties included. `measure_top` finishes it and its goals, unless it has spent all of a budget. `run_top` says `:finished` exactly when its goals are settled and every entry is certain and has an exact total.
- **A request that's answered already costs nothing.** If every piece's bounds settle a run's goals and top k, it makes no search and moves no bound, whatever its budget. A finished top k answers any smaller one, and the median.
- **Named nodes are settled in order, with at most one search each.** `run_nodes` says `:finished` exactly when each has an exact eccentricity and total, and those are true like any other bounds. Repeats and nodes that are settled already cost no search. If the budget runs out, only the nodes ahead of the first unsettled one have cost any.
- **The count of searches never passes the budget,** and a run only gives up when that's spent. Every search that a run starts is counted, including those that trace a path or are for a named node. That a large piece's cores repeat none of them is only tested. Reading a report or a ranking makes none. NOTES.md lists the two kinds of preparation that aren't counted.

## What's only tested
- **Building a network** (rows.stet, and most of network.stet): that it refuses just the bad input, that its pieces have the caller's links and no others, that it only drops a link if there's a shorter way round, and that each node is looked up in its own place. The tests run `Adjacency.check` on the pieces, which is proved to pass only if their links are as the proofs above need them.
- That each piece gets the answers that it would alone.
- That the cores make each search that they're handed just once, since a proof can't count the calls of a parallel loop. A test counts the searches of whole runs.
- That an unfinished report says all that the nodes' bounds show. So it's only tested that more work never widens a report's diameter, radius or least total, or brings back a node that it ruled out, and that a named node's total shows in its least total. The rules for working those out are proved, but not that a report follows them.
- That the reports, the rankings and their lists are in order, and that no list or path has a node twice.
- That naming nodes or taking a first look doesn't make later goals much dearer.
- That how the work is split into runs, or among cores, doesn't change the reports or the rankings.
- How many searches a goal or a top k takes. A search from every node would meet all the claims, so tests/few_searches.tests checks the counts, also after other goals, with outlying nodes, with equal lengths and with long ones. The tests beside it cover first looks, hubs and closed links, and test/waits.sh has those at full size, with the time for a large street map.
- That a run ends and doesn't panic, and that a piece takes at most one search for each node, apart from those that trace a path or are for named nodes. A survey whose k rises between runs can take more (NOTES.md). Indexes and overflow are checked at run time where they aren't proved, as is that a low bound never passes a high one.

The tests compare the reports and rankings with an all-pairs search after every step, on every unweighted network of up to five nodes and on many weighted and random ones, each both as a small piece and as a large one. They check every node's bounds, the answers and the path on networks of hundreds of nodes, and on ones of 4,095 to 66,049 whose true answers follow from two small ones. Those have lengths on each side of the limits of the buckets, the 16-bit labels and the packed arcs, and the smaller ones go up to the longest lengths that a network accepts. test/load.sh checks the answers for the table above and the ten named nodes, and tests/rankings.tests and tests/named_nodes.tests have rankings and values that were worked out elsewhere. Nodes are also named between the steps of other runs, in the middle of their rounds too.
