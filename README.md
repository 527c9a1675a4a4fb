# netcenter
A Stet package that finds a network's exact diameter, radius, center, rim and most central nodes. It searches from a few well-chosen nodes, and uses each search to bound all the others, so it usually needs far fewer searches than there are nodes.

Add it to your project with `stet add DIR local/netcenter`, where DIR is this folder.

```stet
import local/netcenter { Network, Survey, measure }

fn main() {
  network = Network.unweighted(6, [(0, 1), (1, 2), (2, 3), (3, 4), (3, 5)])

  // There's a report for each connected piece, largest first.
  for piece in measure(network) {
    Console.print("{piece.diameter} along {piece.path}")  // 4 along [0, 1, 2, 3, 5]
    Console.print("{piece.center} {piece.rim} {piece.median}")  // [2] [0, 4, 5] [2, 3]
  }

  // A survey can stop early with ranges, and carry on later.
  var survey = Survey.new(network)
  _ = survey.run([:diameter], budget: 1)
  Console.print("{survey.reports()[0].diameter}")  // 4 to 8
  _ = survey.run([:diameter])
  Console.print("{survey.reports()[0].diameter}")  // 4
}
```

Nodes are numbered from 0, and links go both ways. For lengths, use `Network.weighted(count, [Link { from, to, length }])`. They're whole numbers from 0 up, so scale any fractions. Bad input fails with an `InvalidNetwork`. demo/main.stet has named nodes and lengths.

## What you get
A node's *eccentricity* is its greatest distance to any node of its piece, and its *total* is the sum of its distances to them all.

| In a report | What it is | The goal that settles it |
|-|-|-|
| `diameter`, `path` | The greatest eccentricity, and a shortest path of length `diameter.low` | `:diameter` or `:rim` |
| `radius` | The least eccentricity | `:radius` or `:center` |
| `rim` | The nodes whose eccentricity is the diameter | `:rim` |
| `center` | The nodes whose eccentricity is the radius | `:center` |
| `median`, `least_total` | The nodes with the smallest total, and that total | `:median` |
| `nodes`, `searches` | The piece's nodes, and how many searches it has had | |

Each measurement is a `Bounds`, with a `low` and a `high`. Each set is a `NodeSet`, which lists the nodes that are `certain` and those that are still `undecided`. On either, `exact()` returns the answer, or none if it isn't known yet.

`measure` and `Survey.run` both take a list of goals (all five by default) and a budget of searches (no limit by default). `run` returns `:finished` or `:out_of_budget`. A survey also has `eccentricity(node)`, `total(node)` and `piece_of(node)`.

## How many searches
Ask for just the goals that you need, since the median usually costs far more than the rest. These counts are from bench/main.stet, for 20,000 nodes, with equal lengths and (in brackets) lengths from 1 to 100.

| Network | Diameter | Radius | Rim | Center | Median |
|-|-:|-:|-:|-:|-:|
| Street map | 9 (13) | 13 (13) | 9 (13) | 14 (13) | 275 (290) |
| Tree | 6 (5) | 7 (9) | 15 (5) | 11 (9) | 1 (1) |
| Social, with hubs | 68 (5) | 3 (9) | 165 (5) | 131 (11) | 16 (1,038) |
| Uniformly random | 252 (128) | 132 (25) | 2,565 (129) | 132 (25) | 987 (5,765) |

The worst case is a network whose nodes are all alike, such as a ring, which takes a search from each.

A piece of 4,096 nodes or more makes its searches in rounds: four on separate cores, or up to 128 that share their passes over the links, and so cost far less each. All of them count against a budget. Those in a round of more than four only move the bounds once the round is over, so give such a piece a budget of some hundreds if you can. The reports are the same on any number of cores.

## How fast
These times are from bench/load, on four cores. They cover building the network from its links, measuring it and reading the reports.

| Network | Nodes | Goals | Time |
|-|-:|-|-:|
| Street map, lengths from 1 to 100 | 1,000,000 | All but the median | 320 ms |
| Social, equal lengths | 1,000,000 | All but the median | 330 ms |
| Street map, lengths from 1 to 100 | 100,000 | All | 120 ms |
| Social, equal lengths | 100,000 | All | 35 ms |
| Social, lengths from 1 to 100 | 20,000 | All | 40 ms |
| Tree, lengths from 1 to 100 | 50,000 | All | 15 ms |

Short lengths are quickest, so scale fractions no further than you need to. Searches slow down once lengths pass 4,095, or the longest times the number of nodes nears 2^32.

## What's proved
These hold for any call that returns. Most are in proved.stet, and the rest are on `Survey.run`.
- A run never widens a node's bounds. Narrower bounds on the nodes never widen the diameter, radius or least total, or bring back a node that was ruled out.
- If a single search gives the true distances, the bounds that are drawn from it alone never exclude a node's true eccentricity or total.
- While the nodes' bounds are true, so are those on the diameter, radius and least total. No member of the center, rim or median is ruled out, and each certain node is a member.
- A run says `:finished` exactly when the bounds settle all its goals. Its count of searches never passes the budget, and it only gives up when that's spent.

## What's only tested
- The searches themselves, the split into pieces, the starting bounds and the diameter's path.
- That the other bounds are true. They come from a piece's shape (branches.stet, neighborhoods.stet), from searches that share their passes (batch.stet, fan.stet, sweep.stet), and from several searches together (cover.stet, pairs.stet, sectors.stet). A large piece's answers usually rest on some of these.
- The code that joins the proved parts and fills in the reports, and that how the work is split into runs doesn't change them.
- That a run ends within one search for each node.

The tests compare the reports with an all-pairs search after every step, on every unweighted network of up to five nodes and on many weighted and random ones, each both as a small piece and as a large one. They check networks of hundreds of nodes against the graph library's searches, and test/load.sh checks the answers for the table above. Indexes and overflow are checked at run time where they aren't proved, as is that a low bound never passes a high one.
