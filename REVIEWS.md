# Reviews

## 2027-01-07, at a019806
I found no wrong value and no panic. There are three cases of minutes of work where seconds would do, and one small breach of a rule in NOTES.md.

**What I tried.** Over 100,000 generated networks of 17 shapes, alone and joined, with equal, zero, mixed and the longest accepted lengths. Each had random series of runs for goals, top k's and named nodes, with budgets, whole and split, and was checked against a separate all-pairs search after each run. Most were small, and many of those were built as large pieces. About 400 had 4,096 to 6,500 nodes. I also tried 150,000 nodes with repeated links and self-links, 3,000,000 lone nodes, one core against four, and README.md's example. Then I timed each goal and two top k's on 44 networks of about 90,000 nodes, and on 13 of them after naming nodes too. Naming kept to its ticket throughout.

Below, G(w, L), S(n, L) and draws are as in the ticket "Settle the nodes that I name" (`portable_grid` and `portable_social` in helpers.tests). Each list of added links starts its draws afresh. Times are for an optimized build on four cores, and each run is in a new survey unless it says otherwise.

### Bugs
1. **A hub and spokes with one more link takes a search from every node for its median.**
   - Input: 400,000 nodes. Each node v from 1 up is linked to 0, with a drawn length (L = 100). Add a link 1–2 of length 1, and run for `[:median]`.
   - Right: node 0, in a second or so. SPEC.md promises "usually far fewer searches than there are nodes", and this is none of README.md's worst cases: the nodes aren't alike, and the hub beats each by a wide margin. Without the extra link it takes 1 search and 20 ms.
   - Got: node 0, after **399,999 searches and 149 s**. At 100,000 nodes it's 99,999 searches and 8.5 s. At 20,000 it's a search from every node even if the extra link has a length of 1,000, so that no shortest path uses it.
2. **Long links that no shortest path uses make a street map's median 400 times as slow.**
   - Input: G(500, 100), and 3,000 more links of length 1,000,000, such as ferries that are priced out of use. Each one's ends are two draws, mod 250,000. Run for `[:median]`.
   - Right: node 124244 with a total of 1,603,527,035, in a second or so. The grid's diameter is about 24,000, so every distance is as in G(500, 100), which takes 351 searches and 0.3 s. With just the first 1,000 of those links it takes 0.5 s.
   - Got: that answer, after **6,860 searches and 132 s**. G(300, 100) with 1,000 such links (mod 90,000) takes 14 s for the median and 20 s for the top 10, against 0.1 s for each.
3. **One unused link makes a social network's rim take minutes.**
   - Input: S(600000, 1), and a link 500–7000 of length 1,000. Run for `[:rim]`.
   - Right: the 930 nodes that S(600000, 1) gives in 29 s, in about that time. The diameter is 9, so the link changes no distance. README.md warns of nearly equal lengths only for a top k.
   - Got: **not finished when I stopped it at 500 s**. With S(300000, 1) it's right, but takes 52 s against 0.8 s.
4. **Splitting a run can change its report** (minor, since both reports are true).
   - Input: G(150, 100), after `run(Goal.all, budget: 50)`. Then either `run([:radius])`, or `run([:radius], budget: 0)` and `run([:radius])`.
   - Right: the same report both ways. NOTES.md says "the same reports, rankings and counts, however the work is split into runs".
   - Got: each radius run is `:finished` with no search. But the first way leaves a least total of 42,778,426 to 44,249,738, with 793 nodes undecided for the median, and the second leaves 42,378,314 to 44,249,738, with 1,176. With small networks built as large pieces, I also saw the counts differ by one, and once saw reports differ with no budget of 0, in a network of several pieces.

### For the owner to decide
- **Is a slow median acceptable for a ring of hubs?** README.md warns of rings and of many similar groups, and that takes in a common kind of access network. Link each v below 100 to (v + 1) mod 100 with a drawn length (L = 100). Then link each v from 100 to 99,999 to a hub (a draw, mod 100), with a drawn length. The median takes 44,129 searches and over 50 s. Without the link 0–1 it takes 1 search and 4 ms.

## 2027-01-07, at 0ffa51f
I found no wrong value and no panic. There are six more cases of minutes of work where seconds would do. The code hasn't changed since the review above, so its bugs still stand, and I didn't repeat them.

**What I tried.** I looked at what that review didn't: larger networks, and what one run does to the cost of the next. I checked 150 random series of runs against a separate all-pairs search, on 25 shuffled networks of about 16,000 to 25,000 nodes. Each series mixed goals, top k's, named nodes and budgets, and ended with all five goals and a top k. Four named nodes of a shuffled grid of 4,410,000 matched plain searches. Lengths at and past the limits, bad nodes and a bad count were accepted or refused as README.md says, and a network with several faults got the same refusal on one core and four. Then I timed about 60 networks of up to 4,410,000 nodes, some of them with runs in other orders, cut short or taking turns, and with k up to 10,000.

G, S and the times are as in the review above. Every run is on a `Survey`.

### Bugs
1. **A plain street map's median takes minutes from about three million nodes.**
   - Input: G(1800, 100), which has 3,240,000 nodes. Run for `[:median]`.
   - Right: an answer in 10 to 15 s. G(1000, 100) takes 532 searches and 1.5 s, and G(1500, 100) takes 714 and 7 to 10 s. The lengths are short, and far from the limits at which README.md says that searches slow down.
   - Got: node 1593864, after 657 searches and **102 to 106 s**, mostly on one core. G(2000, 100) takes 138 s and G(2100, 100) takes 154 s, though its other four goals take 0.7 s.
2. **A first look with a small budget makes a later rim 170 times as slow.**
   - Input: S(1000000, 1), but with two links for each node in place of three. Call `run([:diameter], budget: 6)`, and then `run([:rim])`.
   - Right: a rim of two nodes, in about the 599 searches and 0.5 s that it takes in a new survey. README.md says that the goals can change between runs "and earlier work is kept", and its example starts with such a look.
   - Got: a rim of two nodes, after **109,781 searches and 78 s**. After `run(Goal.all, budget: 10)` it takes 28 s. With S(400000, 1) itself and the budget of 6, it takes 15 s against 2 s.
3. **Taking turns between two goals makes the median 40 times as dear.**
   - Input: S(200000, 100). Repeat `run([:median], budget: 20)` and `run([:diameter], budget: 20)` until both have finished, as a program might to show both closing in.
   - Right: node 2, in about the 1,669 searches and 3.6 s that the same runs for the median take alone. The diameter of such a network takes a few dozen searches.
   - Got: node 2, after **62,247 searches and 153 s**. In S(100000, 100), turns of 50 between the median and `Goal.all` take 23,450 searches, and turns of 100 take 1,531.
4. **The top 10 of two joined social groups is far dearer if it's asked for directly.**
   - Input: S(300000, 1), and S(200000, 1) with its nodes numbered from 300,000. Five more nodes make a chain from node 70 to node 300,070, with links of length 1. Call `run_top(10)`.
   - Right: ten nodes with a cutoff of 3,398,322, in about 9 s. That's what it takes to run for the median and then the top 10, with 6,137 searches in all. README.md's warning is of many similar groups, and these are two unequal ones.
   - Got: that answer, after **147,263 searches and 85 s**. With groups of 60,000 and 40,000 it's 56,012 searches against 2,959.
   - The median of such a network has a cliff too. With S(60000, 100) and S(40000, 100), joined in the same way, it takes 0.3 s if the chain has 20 nodes, and 44 s if it has 30.
5. **A street map's median slows far more with long lengths than README.md says.**
   - Input: G(1000, 21), with each length c replaced by 2^(c − 1), so that they run from 1 to 1,048,576. Run for `[:median]`.
   - Right: at most about 15 s. README.md says "up to about seven times as long as with short ones", and G(1000, 21) takes about 2 s.
   - Got: node 492486, after 3,971 searches and **246 s**. Evenly drawn lengths pass that figure too: G(1000, 10000) takes 17 to 22 s, against 1.5 s for G(1000, 100).
6. **Pieces just under 4,096 nodes take 50 times as long as slightly larger ones.**
   - Input: 400 separate copies of S(4095, 100), numbered one after another. Call `run_top(100)`.
   - Right: an answer in about the 3.9 s that 400 copies of S(4096, 100) take. README.md names that size, but doesn't say that a smaller piece is slower.
   - Got: finished after **188 s**. With 100 copies, the median takes 24 s against 0.2 s.

### For the owner to decide
- **Is three minutes acceptable for the rim of a plain social network?** README.md's table gives 330 ms for all but the median of a million nodes with equal lengths. The same goals on S(1000000, 1) take 241,015 searches and 188 s, for a rim of 11,674 nodes. I know of no quicker way to get that answer, so I didn't count it as a bug, but README.md gives no hint of it.
- **Is a slow diameter acceptable where lengths are nearly equal?** You accepted that for the top 100, which is all that README.md warns of. With 1,000 added to each length of S(400000, 100), the diameter takes 24,504 searches and 160 s, against 25 searches and 0.2 s without.
- **Should README.md warn against sparse node numbers?** Each unused number is a lone piece. With 10,000,000 nodes and one link, a caller that kept the network, a survey and its reports needed 9 GB. NOTES.md allows 2^31 nodes.
