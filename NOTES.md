# Notes

## Open questions
None.

## Rules that must always hold
1. The true value is always within the bounds that I'm given, however early the work stops. That includes a ranking's ranks, totals and cutoff.
2. More work never widens a bound, unsettles a certain node or brings back one that was ruled out.
3. A node is left out of the center, the rim, the median or a ranking only when its bounds prove that it can't belong, and every certain node belongs.
4. A finished answer, or a settled node's values, are what a plain search from every node would give, ties included, however long the lengths are.
5. Each disconnected piece is measured as if it were the whole network.
6. Wherever a budget ends, the diameter's path is a real shortest path, and is as long as the diameter's lower bound.
7. A run never makes more searches than my budget, and naming a node costs at most one of them. The count that I'm shown is the number that it made, those that trace a path included.
8. The same network and requests give the same reports, rankings and counts, however the work is split into runs.

## Other rules
- All the pieces share a run's budget. A run for goals or a top k finishes the larger pieces first, so a small budget may leave the small ones with only their starting bounds.
- A run leaves a piece alone if its bounds already answer the request, even if a round there was cut short or has a path to trace.
- Two kinds of preparation don't count against a budget. Building a network finds its pieces and searches each once, for its starting bounds, and does that again if it drops closed links. Looking for a piece's median or top k makes up to 32 passes over its links at first, in a large piece a few more to sort its nodes around a central one, and a pass over its nodes after each search or round.
- A link is closed if it's over twice the eccentricity of its piece's lowest node, so that no shortest path can use it. If any large piece has one, the closed links of every piece are dropped, those of small pieces too. Otherwise they all stay.
- A search counts once, whether it starts from one node or from a group. A large piece's search from its lowest node counts too, though it reuses the one that building the network made.
- A budget can cut a round short. The next run for goals or a top k carries on with it, or ends it if the goals or k have changed. A run for named nodes leaves it waiting, and it may later search from those nodes too. Until a round is over, it shows nothing if its searches share their passes, and otherwise shows all but those that would meet the goals.
- If a round whose searches share their passes finds a new longest path, it takes one more search to trace that. If the budget has no room, the round still shows nothing, and the piece's next search that isn't for a named node traces the path, whatever that run's goals are.
- A piece takes at most one search for each node, though a large one may search from groups, and a second time from up to 64 hubs if its lengths are equal. Only three things can take a large piece past that: searches that trace a path, those for named nodes, and a k that rises from one run to a later one, which can bring back the nodes that a group ruled out. A run with no top k counts as a k of 1.
- In a large piece, searches that are made before a total is first wanted, for the median, a top k or a named node, don't narrow the totals of any nodes but their sources. Those only show once it is, in a ranking too, and naming such a source takes no search. The shared searches for the median or a top k may narrow no eccentricities, even their own sources'.
- If several paths are as long as the diameter, any one of them may be given.
- A lone node is a piece, with a diameter of 0. A network with no nodes has no pieces.
- A link from a node to itself is ignored, and only the shortest link between two nodes counts.
- A network can have up to 2^31 nodes.
- A budget under 0, a k under 1, or asking a survey about a node that doesn't exist, is the caller's bug, and panics. Naming such a node panics before any search, wherever it is in the list and whatever the budget.
