# Notes

## Open questions
None.

The owner has settled the range of settings, the limit on coordinates, copies of a point, the slow shapes and edits, what a list of moves reports and what it does with a bad index, each as README.md gives it.

## Rules that must always hold
1. Two of my points are linked exactly when none of the others is strictly inside the region between them.
2. Widening the region never gives me a link that I didn't have.
3. At every supported setting, I can get from any point to any other along links.
4. A point exactly on the region's border never blocks a link.
5. When a link is refused, I'm told a point that's strictly inside its region.
6. The setting recorded for a link is exact: the link is there at that setting, and gone at every wider one.
7. Of several blockers, I'm told the first to enter the region as it widens from the link's midpoint, and the lowest index if they tie. So a pair's blocker is the same at every setting, and from either end.
8. `links`, `neighbors` and `neighbors_of` give me the same graph, in order and with nothing listed twice.
9. Every call with valid arguments gives me an answer, if there's memory and stack for it.
10. After any run of edits, every answer, including which blocker is named, is the one that I'd get by building afresh from the present points in their present order.
11. A report lists exactly the pairs whose last setting changed, each with the right values before and after.
12. A try, or an edit that fails, changes no answer.
13. After a list of moves succeeds, every answer is the one that I'd get by making those moves singly, in that order.
14. A list of one move gives just the report that the single move gives.
15. A program that uses any of the package's calls can be proved and released, with no proof work of mine.

## Other rules
- Programs that trust a published version assume its claims, and don't have to prove them.
- No points, or one, make a graph with no links.
- An added point gets the next index, and a moved point keeps its own. When a point is removed, the last point takes over its index, and no other index changes.
- A report names points by their indexes before the edit, and an added point by the index that it gets. Its pairs are in the order of links. Being renumbered is not a change.
- A try gives all that its edit would: the report, and the new or renumbered index.
- Moving, removing, trying either, or asking for the neighbors of an index that isn't a point fails, and names that index.
- A list of moves is one edit, so rules 10 to 12 hold for it as a whole. An index that comes up more than once ends at the last place given for it. An empty list changes nothing, and gives an empty report.
- A list of moves fails if any of its indexes isn't a point, and names the first of those in the list.
- Among a million scattered points, a list of a hundred moves takes about as long as a hundred single moves.
- A list that moves a tenth of the points or more takes at most ten times as long as two builds: of the points before it, and of those after. A point that comes up several times counts once toward that tenth.
- Among a million scattered points, a hundred edits or tries at places among the points, or a hundred requests for one point's neighbors, take less time than building once. Edits and tries far outside the points may take longer. A skeleton that grew a point at a time answers about as fast as one built in one go.
