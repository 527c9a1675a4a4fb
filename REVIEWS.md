# Reviews

## 2027-01-07, at a019806
I found no wrong value and no panic. There are three cases of minutes of work where seconds would do, and one small breach of a rule in NOTES.md.

**What I tried.** Over 100,000 generated networks of 17 shapes, alone and joined, with equal, zero, mixed and the longest accepted lengths. Each had random series of runs for goals, top k's and named nodes, with budgets, whole and split, and was checked against a separate all-pairs search after each run. Most were small, and many of those were built as large pieces. About 400 had 4,096 to 6,500 nodes. I also tried 150,000 nodes with repeated links and self-links, 3,000,000 lone nodes, one core against four, and README.md's example. Then I timed each goal and two top k's on 44 networks of about 90,000 nodes, and on 13 of them after naming nodes too. Naming kept to its ticket throughout.

Below, G(w, L), S(n, L) and draws are as in the ticket "Settle the nodes that I name" (`portable_grid` and `portable_social` in helpers.tests). Each list of added links starts its draws afresh. Times are for an optimized build on four cores, and each run is in a new survey unless it says otherwise.

### Bugs
1. **A hub and spokes with one more link takes a search from every node for its median.**
   - Input: 400,000 nodes. Each node v from 1 up is linked to 0, with a drawn length (L = 100). Add a link 1–2 of length 1, and run for `[:median]`.
   - Right: node 0, in a second or so. SPEC.md promises "usually far fewer searches than there are nodes", and this is none of README.md's worst cases: the nodes aren't alike, and the hub beats each by a wide margin. Without the extra link it takes 1 search and 20 ms.
   - Got: node 0, after **399,999 searches and 149 s**. At 100,000 nodes it's 99,999 searches and 8.5 s. At 20,000 it's a search from every node even if the extra link has a length of 1,000, so that no shortest path uses it.
2. **Long links that no shortest path uses make a street map's median 400 times as slow.**
   - Input: G(500, 100), and 3,000 more links of length 1,000,000, such as ferries that are priced out of use. Each one's ends are two draws, mod 250,000. Run for `[:median]`.
   - Right: node 124244 with a total of 1,603,527,035, in a second or so. The grid's diameter is about 24,000, so every distance is as in G(500, 100), which takes 351 searches and 0.3 s. With just the first 1,000 of those links it takes 0.5 s.
   - Got: that answer, after **6,860 searches and 132 s**. G(300, 100) with 1,000 such links (mod 90,000) takes 14 s for the median and 20 s for the top 10, against 0.1 s for each.
3. **One unused link makes a social network's rim take minutes.**
   - Input: S(600000, 1), and a link 500–7000 of length 1,000. Run for `[:rim]`.
   - Right: the 930 nodes that S(600000, 1) gives in 29 s, in about that time. The diameter is 9, so the link changes no distance. README.md warns of nearly equal lengths only for a top k.
   - Got: **not finished when I stopped it at 500 s**. With S(300000, 1) it's right, but takes 52 s against 0.8 s.
4. **Splitting a run can change its report** (minor, since both reports are true).
   - Input: G(150, 100), after `run(Goal.all, budget: 50)`. Then either `run([:radius])`, or `run([:radius], budget: 0)` and `run([:radius])`.
   - Right: the same report both ways. NOTES.md says "the same reports, rankings and counts, however the work is split into runs".
   - Got: each radius run is `:finished` with no search. But the first way leaves a least total of 42,778,426 to 44,249,738, with 793 nodes undecided for the median, and the second leaves 42,378,314 to 44,249,738, with 1,176. With small networks built as large pieces, I also saw the counts differ by one, and once saw reports differ with no budget of 0, in a network of several pieces.

### For the owner to decide
- **Is a slow median acceptable for a ring of hubs?** README.md warns of rings and of many similar groups, and that takes in a common kind of access network. Link each v below 100 to (v + 1) mod 100 with a drawn length (L = 100). Then link each v from 100 to 99,999 to a hub (a draw, mod 100), with a drawn length. The median takes 44,129 searches and over 50 s. Without the link 0–1 it takes 1 search and 4 ms.
