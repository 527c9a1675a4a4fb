# How the code fits together
A `Network` is a list of connected `Piece`s. A `Survey` has a `Progress` for each piece, which chooses searches, makes them and keeps what they show in a `Known`. Reports and rankings are read from that. A poor choice of searches only costs time, so the proofs cover the searches and the bounds, and tests cover the choices.

Each file begins with a comment that says more. A module's tests are beside it, and its lemmas are in the file of the same name in proofs/.

## What a caller sees
| File | Its job |
|-|-|
| netcenter.stet | The public calls, and their claims. Start here |
| reports.stet | Fills in a report, and says what it means for one to be true |
| goals.stet | The five goals, and the `Request` that a run works toward |
| bounds.stet | `Bounds`, the range that a number is known to be in |
| extreme.stet | The least or greatest value, and the `NodeSet` that has it |
| ranking.stet | The `Ranking` of a top k |
| sorting.stet | Turns positions in a piece back into the caller's numbers |

## Building a network
| File | Its job |
|-|-|
| network.stet | Checks the links, splits them into pieces and drops closed ones |
| piece_shape.stet | Decides whether a piece is small, shallow or deep, and the order of its nodes |
| rows.stet | Sorts the links into a row for each node |
| adjacency.stet | Holds those rows. A link is an *arc* in the row of each of its ends |

## Choosing searches
| File | Its job |
|-|-|
| progress.stet | One piece's state. It hands a run to steps.stet or rounds.stet, and settles named nodes |
| steps.stet | Measures a small piece, one search at a time |
| rounds.stet | Measures a large piece in rounds, which a budget can cut |
| planner.stet | Chooses a round's sources |
| follow_ups.stet | Chooses a second search to go with one that settled too little |
| quota.stet | Keeps a large piece within one search for each node |
| hubs.stet | Keeps the batch from the hubs, until it's whole and becomes a cover |
| strategy.stet | A table of which piece gets which methods for its median or top k |
| medians.stet | Carries those methods out |
| clusters.stet | Groups nodes, so that one search can rule several out of a top k |

## Making searches
| File | Its job |
|-|-|
| search.stet | One search from one node. It chooses walk.stet, buckets.stet or a heap |
| walk.stet | Goes breadth first, for equal lengths and for finding the pieces |
| buckets.stet | Keeps a bucket of nodes for each distance, for short lengths |
| batch.stet | A *batch* is up to 64 searches in the same passes, over equal lengths |
| group_batch.stet | A batch whose searches start from groups of nodes |
| fan.stet | A *fan* makes 32 searches in the same passes, over any lengths, from near a central node |
| sweep.stet | A *sweep* is a round of four fans' worth of searches |

## Narrowing the bounds
| File | What it narrows | From what |
|-|-|-|
| known.stet | All of them, since it holds them | Each of the others, and a leaf's neighbor |
| triangle.stet | Eccentricities and totals | Any one search |
| cover.stet | Eccentricities, where batches suit | The batch from the hubs |
| pairs.stet | Eccentricities, in other large pieces | Searches from between the rim's candidates |
| branches.stet | A tree's totals | The tree of shortest paths from one search |
| neighborhoods.stet | Totals, in a small or shallow piece | How quickly a node's neighborhood can grow |
| sectors.stet | Totals, in a deep piece | The best of many searches for each direction |

## The rest
| File | Its job |
|-|-|
| bits.stet, widths.stet, shortlist.stet | Sets of bits, numbers in as few bits as they need, and picking out nodes on all cores |
| truth.stet | Defines the true distances that the claims speak of. None of it runs |
| proved.stet | Laws that span several functions |
| helpers.tests, tests/ | What the tests share, and the tests that use the package as a caller does |
| bench/, test/ | Made-up networks and programs that time them, and the scripts that run built programs |
| demo/ | A small program that uses the package |
