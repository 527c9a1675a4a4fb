# Notes

## Open questions
None.

## Rules that must always hold
1. The true value is always within the bounds that I'm given, however early the work stops. That includes a ranking's ranks, totals and cutoff.
2. More work never widens a bound, unsettles a certain node or brings back one that was ruled out.
3. A node is left out of the center, the rim, the median or a ranking only when its bounds prove that it can't belong, and every certain node belongs.
4. A finished answer is the one that a search from every node would give, ties included, however long the lengths are and however the work was split into runs.
5. Each disconnected piece is measured as if it were the whole network.
6. Wherever a budget ends, the diameter's path is a real shortest path, and is as long as the diameter's lower bound.
7. A run never makes more searches than my budget, and the count that I'm shown is the number that it made, those that trace a path included.
8. A settled node's values are those that a plain search from it would give.
9. Naming a node costs at most one search, within my budget.

## Other rules
- A budget is for one run, and all the pieces share it, as do the run's goals and its top k. Larger pieces are finished first, so a small budget may leave the small ones with only their starting bounds.
- A run for named nodes goes by the order of its list instead, whichever pieces they're in, and stops at the first that needs a search that the budget has no room for. It's finished just when each has an exact eccentricity and total. One whose values are exact when its turn comes takes no search.
- A named node's search is no part of a round, and shows at once. A round that was cut short waits for the next run for goals or a top k, and may search from that node too.
- Two kinds of preparation don't count against a budget. Building a network finds its pieces and searches each once, for its starting bounds. If a large piece has a link that's over twice its lowest node's eccentricity, it does all that again without such links, which no shortest path can use. They still count toward the most that a piece's links may add up to. Looking for a piece's median or top k also makes up to 32 passes over its links at first, in a large piece a few more to sort its nodes around a central one, and a pass over its nodes after each search or round.
- A piece of 4,096 nodes or more is large, and is searched in rounds. A budget can cut a round short, and the next run carries on with it, or ends it if the goals or k have changed. Until a round is over, it shows nothing if its searches share their passes, and otherwise shows all but those that would meet the goals.
- A large piece whose lengths are equal may search a second time from up to 64 of its hubs, if earlier runs used them for something else. It only does so with searches to spare, so that doesn't take it past one for each node.
- A search counts once, whether it starts from one node or from a group. A large piece's search from its lowest node counts too, though it reuses the one that building the network made.
- If a round whose searches share their passes finds a new longest path, the round takes one more search to trace it. That counts like any other, so a piece can have more searches than nodes. If the budget has no room for it, the round still shows nothing, and the piece's next search that isn't for a named node traces the path, whatever that run's goals are.
- In a large piece, searches that are made before a total is first wanted, for the median, a top k or a named node, don't narrow the totals of any nodes but their sources. Those only show once it is, in a ranking too, and naming such a source takes no search. The shared searches for the median or a top k may narrow no eccentricities, even their own sources'.
- If several paths are as long as the diameter, any one of them may be given.
- The same network and requests give the same reports, rankings and counts, however the work is split into runs.
- Once a top k has finished, asking next for a smaller k or the median takes no search. A run leaves a piece alone if its bounds already answer the request, even if a round there was cut short or has a path to trace.
- A search from a group may settle no node, and a larger k can bring back the nodes that it ruled out. So a survey whose k has risen from one run to a later one can have more searches than nodes. A run with no top k counts as a k of 1. Searches for named nodes can also take a large piece past one for each node.
- Reading a ranking makes no search and changes nothing, whatever its k and whatever the runs asked for.
- A lone node is a piece, with a diameter of 0. A network with no nodes has no pieces.
- A link from a node to itself is ignored, and only the shortest link between two nodes counts.
- A network can have up to 2^31 nodes.
- A budget can be any Int from 0 up, and a k any Int from 1 up. A smaller budget or k, or asking a survey about a node that doesn't exist, is the caller's bug, and panics. So is naming one, anywhere in the list and whatever the budget, and that panics before any search.
