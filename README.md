# netcenter
This Stet package tells you how wide a network is and where its middle lies. It finds the exact diameter, radius, center, rim and most central nodes of a street map, a social network or any other set of two-way links. It searches from a few well-chosen nodes, and uses each search to put bounds on all the others, so it usually needs far fewer searches than there are nodes.

## Measuring a network
Add the package to your project with `stet add DIR local/netcenter`, where DIR is this folder. Then put this in src/main.stet, and run it with `stet run`.

```stet
import local/netcenter { Network, Survey, measure }

fn main() {
  network = Network.unweighted(6, [(0, 1), (1, 2), (2, 3), (3, 4), (3, 5)])

  // There's a report for each connected piece, largest first. `measure` uses up the network that
  // it's given, so it gets a copy here.
  for piece in measure(copy network) {
    Console.print("diameter {piece.diameter}, along {piece.path}")
    Console.print("center {piece.center}, rim {piece.rim}, median {piece.median}")
  }

  // A survey can stop early with ranges, and carry on later.
  var survey = Survey.new(network)
  _ = survey.run([:diameter], budget: 1)
  Console.print("after one search, the diameter is {survey.reports()[0].diameter}")

  // These are the three most central nodes, in order.
  _ = survey.run_top(3)
  for entry in survey.rankings(3)[0].exact() else panic("there's no budget") {
    Console.print("node {entry.node} has rank {entry.rank} and total {entry.total}")
  }

  // You can also ask for the exact values of any nodes.
  // allow(slow-guard): checking that they exist costs far less than searching from them.
  _ = survey.run_nodes([0, 4])
  Console.print("node 4 has eccentricity {survey.eccentricity(4)} and total {survey.total(4)}")
}
```
It prints this.
```text
diameter 4, along [0, 1, 2, 3, 5]
center [2], rim [0, 4, 5], median [2, 3]
after one search, the diameter is 4 to 8
node 2 has rank 1 and total 8
node 3 has rank 1 and total 8
node 1 has rank 3 and total 10
node 4 has eccentricity 4 and total 12
```

Nodes are numbered from 0. To give the links lengths, use `Network.weighted(count, [Link { from, to, length }])`, as demo/main.stet does. Lengths are whole numbers from 0 up, so scale any fractions. You can close a link by giving it a huge length.

Bad input fails with an `InvalidNetwork`. So that sums fit in 64 bits, a piece is refused if its links, closed ones included, add up to more than 10^18. It's also refused if its size times the greatest distance from its lowest node is more than that.

## What you get
A node's *eccentricity* is its greatest distance to any node of its piece, and its *total* is the sum of its distances to them all.

| In a report | What it is | The goal that settles it |
|-|-|-|
| `diameter`, `path` | The greatest eccentricity, and a shortest path of length `diameter.low` | `:diameter` or `:rim` |
| `radius` | The least eccentricity | `:radius` or `:center` |
| `rim` | The nodes whose eccentricity is the diameter | `:rim` |
| `center` | The nodes whose eccentricity is the radius | `:center` |
| `median`, `least_total` | All the nodes that tie for the smallest total, and that total | `:median` |
| `nodes`, `searches` | The piece's nodes, and how many searches it has had | |

Each measurement is a `Bounds`, with a `low` and a `high`. Each set is a `NodeSet`, which lists the nodes that are `certain` and those that are still `undecided`. On either, `exact()` returns the answer, or none if it isn't known yet.

`measure` and `survey.run` take a list of goals, which is all five by default. They also take a budget of searches, which is any Int from 0 up, and has no limit by default. A run returns `:finished` or `:out_of_budget`, and the next one keeps its work, whatever it asks for. A survey also has `eccentricity(node)`, `total(node)` and `piece_of(node)`.

**The top k.** A node's *rank* is 1 plus the number of nodes in its piece with a smaller total, so ties share one, as in 1, 1, 3. The *top k* is all the nodes of rank k or better, for any k from 1 up, and the top 1 is the median. `measure_top(network, k)` returns a `report` and a `ranking` for each piece, and `survey.run_top(k)` does the same work as a run. After k, both take goals, which are none by default, and a budget that the goals and the top k share.

`survey.rankings(k)` reads the rankings for any k at any time, and changes nothing. A ranking's `cutoff` bounds the k-th smallest total, or the greatest if there are fewer nodes. Its `entries` are the nodes that aren't ruled out, each with bounds on its `total` and `rank`, and whether it `is_certain`. They go by the total's high bound, then its low bound, and then by node. `exact()` returns the finished list, or none.

**Named nodes.** Most nodes are left with ranges, even once every goal is met. `survey.run_nodes(nodes)` *settles* the nodes that you list, which makes their eccentricities and totals exact at once. It goes in the list's order, whichever pieces they're in, and stops at the first that needs a search that its budget has no room for. Give it the same list again to carry on.

NOTES.md has the finer rules, and ARCHITECTURE.md is a guide to the code.

## What it usually costs
Ask for just the goals that you need, since the median usually costs far more than the rest. These counts of searches are from bench/main.stet. They're for 20,000 nodes, with equal lengths and (in brackets) lengths from 1 to 100.

| Network | Diameter | Radius | Rim | Center | Median | Top 10 | Top 100 |
|-|-:|-:|-:|-:|-:|-:|-:|
| Street map | 9 (13) | 13 (13) | 9 (13) | 14 (13) | 224 (240) | 305 (315) | 559 (623) |
| Tree | 6 (5) | 7 (9) | 15 (5) | 11 (9) | 1 (1) | 1 (1) | 1 (1) |
| Social, with hubs | 68 (5) | 3 (9) | 165 (5) | 131 (11) | 16 (901) | 303 (911) | 837 (1,285) |
| Uniformly random | 253 (128) | 133 (25) | 2,566 (129) | 133 (25) | 987 (5,765) | 2,535 (6,766) | 4,374 (8,845) |

These times are from bench/load, on four cores, and include building the network.

| Network | Nodes | Goals | Time | Time for the top 100 |
|-|-:|-|-:|-:|
| Street map, lengths from 1 to 100 | 1,000,000 | All but the median | 320 ms | |
| Social, equal lengths | 1,000,000 | All but the median | 330 ms | |
| Street map, lengths from 1 to 100 | 100,000 | All | 120 ms | 230 ms |
| Social, equal lengths | 100,000 | All | 35 ms | 140 ms |
| Social, lengths from 1 to 100 | 20,000 | All | 40 ms | 75 ms |
| Tree, lengths from 1 to 100 | 50,000 | All | 15 ms | |

A piece of 4,096 nodes or more is *large*, and is searched in *rounds*. A round is four searches on separate cores, or up to 128 that share their passes over the links, and so cost far less each. Shared searches only move the bounds once their round is over, so give a large piece a budget of some hundreds if you can.

## What can be dear
These cases still get exact answers, but take far longer. The times are on four cores.

| The case | What it took |
|-|-|
| A network whose nodes are all alike, such as a ring | Each node takes a search. With a few random shortcuts, a ring's median can take nearly as many |
| The median of many similar groups with few links between them | 100 social groups of 300 nodes, with equal lengths and joined by 1,500 random links, take about 29,900 searches |
| The median of two social networks that a chain joins | With 60,000 and 40,000 nodes, lengths up to 100 and a chain of 30 nodes, it takes 55 s, against 0.5 s with a chain of 20 |
| The top 10 of those two, with equal lengths and a chain of 5 | It takes 56,000 searches, but 3,000 in all if the median is run first |
| The medians of many pieces that are just short of large | 100 social pieces of 4,095 nodes take 24 s, against 0.3 s with 4,096 |
| The top 10 of a hub whose spokes are joined in a ring, with nearly equal lengths | It takes about a search from every node |
| The top 100 of a social network with equal or nearly equal lengths | A million nodes take 5.5 s with equal lengths, against 0.16 s for the median. With lengths of 1 and 2 they take 100 s |
| The rim of a social network with equal lengths, if thousands of nodes are on it or near it | A million nodes with a rim of 11,674 take 84,000 searches and over a minute |
| The diameter of a social network with nearly equal lengths | 400,000 nodes with lengths from 1,001 to 1,100 take 24,500 searches and three minutes, against 25 searches with lengths from 1 to 100 |
| The median of a street map with long links that are in use | A grid of 250,000 nodes with 3,000 ferries of length 4,000 takes 30 s, against 0.4 s without them |
| The median of a street map with long lengths | A grid of a million nodes takes 18 s with lengths up to 10,000, against 1.3 s with lengths up to 100. It takes minutes if they're spread over the powers of 2 up to a million |
| Long lengths in any network | Searches slow down once lengths pass 4,095, so scale fractions no further than you need to |
| Closed links in a large piece | Building takes about five times as long. After that, a link that's over twice the lowest node's eccentricity costs nothing |
| Naming many nodes | They're searched from one at a time, so naming many can take longer than ranking them all. Ten take 390 ms in the street map of a million nodes |
| Gaps in the nodes' numbers | Each unused number is a piece of its own, and takes about 900 bytes, so ten million take 9 GB |

## What's proved
These hold for any call that returns. They assume that the network was built properly, which is only tested. A distance is the least length of any path, as truth.stet defines it, and the main claims are in netcenter.stet.
- **The bounds are true,** however early the work stops and however the goals change between runs. That covers each node's eccentricity and total, and the diameter, radius and least total.
- **No member of the center, rim or median is ruled out,** and each certain node is a member.
- **The path is a real shortest path,** and its length is `diameter.low`.
- **A ranking is true,** for any k. Each true rank, total and cutoff is within its bounds, each certain node belongs, and no node that belongs is left out. A survey's ranking says all that its bounds on the totals show.
- **A finished answer is exact,** ties included. `measure` and `measure_top` finish unless they spend all of a budget. A run says `:finished` exactly when the bounds settle all that it asked for.
- **More work never widens a node's bounds or a ranking's.** Nor does it unsettle a ranking's certain node, or bring back one that the ranking had ruled out.
- **A request that's answered already costs nothing.** It makes no search and moves no bound. A finished top k answers any smaller one, and the median.
- **Named nodes are settled in order, with at most one search each.** Repeats and nodes that are settled already cost none.
- **The count of searches never passes the budget,** and a run only gives up when that's spent. Every search that a run starts is counted, and reading a report or a ranking makes none. NOTES.md lists the preparation that isn't counted.

## What's only tested
- Building a network refuses just the bad input. Its pieces have your links and no others, a link is only dropped if there's a shorter way round, and each node is looked up in its own place.
- Each piece gets the answers that it would alone.
- An unfinished report says all that the nodes' bounds show. So it's only tested that more work never widens a report's diameter, radius or least total, or brings back a node that the report had ruled out.
- The reports, the rankings and their lists are in order, and no list or path has a node twice.
- How the work is split into runs, or among cores, doesn't change the reports or the rankings, and the cores make each search just once.
- Few searches are needed, and a first look or some named nodes don't make a later goal much dearer. A search from every node would meet all the claims.
- A run ends, doesn't panic, and keeps to one search for each node, apart from the exceptions in NOTES.md. Indexes and overflow are checked at run time where they aren't proved.

The tests compare the answers with those of a plain search from every node. They do so after every step, for every unweighted network of up to five nodes and for many weighted and random ones. They also check networks of up to 66,049 nodes whose true answers follow from two smaller ones, and the scripts in test/ run networks of millions of nodes and the example above. To run it all, use `stet prove --thorough` and then `stet test --thorough --scripts`.
