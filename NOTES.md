# Notes

## Open questions
- **What scale is the fraction on?** SPEC.md doesn't say. It's the usual beta of a lune-based beta-skeleton: 1 is the circle (Gabriel), and 2 is the fattest lens (relative neighborhood). That is the supported range, since past 2 an acute triangle can lose all of its links.
- **How large may a coordinate be?** SPEC.md gives no limit, but exact answers need one. Coordinates run from -1,000,000,000 to 1,000,000,000, so that a squared distance, and so each half of a recorded setting, fits in an Int.
- **May two points be at the same place?** They're accepted, and the border rule decides: they're linked to each other, and have the same links to the rest. So k copies of a point make k(k-1)/2 links, and `Skeleton(points)` stores them all: 4,000 copies take about 250 MB. The alternative is to refuse or merge copies.
- **Must slanted rows and curves across a wide gap be fast?** SPEC.md sets no speed. They can take minutes for 100,000 points (README.md has the times), because the grid's cells are upright rectangles, which fit them loosely. The alternative is for each cell to keep its convex outline. That should mend the rows, though not a hub inside a ring, and would cost memory and new proofs of both searches.

## Rules that must always hold
1. Two of my points are linked exactly when none of the others is strictly inside the region between them.
2. Widening the region never gives me a link that I didn't have.
3. At every supported setting, I can get from any point to any other along links.
4. A point exactly on the region's border never blocks a link.
5. When a link is refused, I'm told a point that's strictly inside its region.
6. The setting recorded for a link is exact: the link is there at that setting, and gone at every wider one.
7. Of several blockers, I'm told the first to enter the region as it widens from the link's midpoint, and the lowest index if they tie. So a pair's blocker is the same at every setting, and from either end.
8. `links` and `neighbors` give me the same graph, in order and with nothing listed twice.
9. Every call with valid arguments gives me an answer, if there's memory and stack for it.

## Other rules
- No points, or one, make a graph with no links.
