# neighbors

Links points that have nothing between them. Give it integer points, and it gives you their Gabriel
graph, their relative-neighborhood graph or any graph in between (the lune-based beta-skeletons).
For a pair that isn't linked, it names the point that's in the way. There's no number of neighbors
to choose, so dense and sparse areas are both joined well.

Two points are linked if no point is strictly inside the region between them. A *setting*, which is
an exact fraction from 1 to 2, says how wide that region is:

| Setting | The region |
|-|-|
| `gabriel`, or 1 | The circle that has the link as its diameter |
| In between, such as `Setting(3, 2)` | The lens where two discs overlap, each that many times as wide as the link |
| `relative_neighborhood`, or 2 | Everything nearer to both ends than they are to each other |

## Using it
Add this folder to your Stet program with `stet add PATH/TO/THIS/FOLDER geo/neighbors`.

```stet
import geo/neighbors { Point, Setting, Skeleton, gabriel }

fn main() {
  skeleton = Skeleton([Point(0, 0), Point(10, 0), Point(5, 6)])
  for link in skeleton.links(gabriel) {
    Console.print("{link.a}-{link.b} lasts up to {link.last_setting}")
  }

  if skeleton.explain(0, 1, Setting(3, 2)) is :blocked(refusal) {
    Console.print("At 3/2, point {refusal.blocker} blocks 0-1")
  }
}
```
```text
0-1 lasts up to 61/50
0-2 lasts up to 2
1-2 lasts up to 2
At 3/2, point 2 blocks 0-1
```

| Call | What it does |
|-|-|
| `Point(x, y)` | Makes a point. It fails with `PointOutOfRange` beyond ±1,000,000,000. |
| `Setting(numerator, denominator)` | Makes a setting. It fails with `SettingOutOfRange` unless both numbers are positive and the fraction is from 1 to 2. Settings have `==`, `is_wider_than(other)` and `approximate()`, which is a float. |
| `Skeleton(points)` | Does the work once, for all settings. Points are then named by their indexes. |
| `skeleton.links(setting)` | The graph, as `Link { a, b, last_setting }` with `a < b`, in order. A link is there up to and including its `last_setting`, which is 2 if it never disappears. |
| `skeleton.neighbors(setting)` | The same graph, as a sorted list of neighbors for each point. |
| `skeleton.explain(a, b, setting)` | `:linked(Link)`, or `:blocked(Refusal { blocker, last_setting })`, whose `last_setting` is none if the pair is never linked. It fails with `BadPair` unless `a` and `b` are two different indexes of points. |

demo/main.stet plans footpaths between villages, and demo/picture.stet prints an SVG of the three
graphs side by side.

## Speed
Candidate links are tested against a grid that gets finer where the points crowd. A million
scattered or clustered points take about 6 seconds and 200 MB.

Points that densely line a wide gap, in slanted rows or in curves, are much slower. Their time can
grow with the square of their number, or faster. bench/main.stet times these shapes and others:

| Shape | 25,000 points | 100,000 points |
|-|-|-|
| Two slanted rows, as far apart as they're long | 0.6 s | 3 s |
| A hub inside a ring | 2 s | 17 s |
| A small cluster inside a large ring | 6 s | 90 s |
| Two slanted rows, thousands of times farther apart than they're long | 7 s | 140 s |
| Two rough slanted rows, 80 times farther apart than they're long | 15 s | 170 s for only 50,000 |

## What's proved
For any points and any setting:
- `links` has exactly the pairs with no point strictly inside their region, each once and in order,
  and `explain` agrees.
- `neighbors` gives each point exactly the others that it's linked to, each once and in rising order.
- Widening the region only removes links.
- The graph is connected: however you split the points in two, a link crosses the split.
- A point on the region's border never blocks a link.
- Every refusal names a point that's strictly inside the region. It's the first to enter as the
  region widens from the link's midpoint, and the lowest index if several tie. So a pair has the
  same blocker at every setting that refuses it, whichever end you give first.
- Every `last_setting` is exact. The link is there at that setting and all narrower ones, and at no
  wider one.
- Settings are in lowest terms, and two are `==` exactly when their fractions are equal.
- `Point`, `Setting` and `explain` fail just when their arguments are outside the ranges above, and
  the other calls can't fail.
- All six calls in the table come to an end, and none panics, overflows or reads out of range,
  unless it runs out of memory or stack.

proved.stet states the main laws, and ties the region to its usual definition.

The proofs set no limit on time or memory, and k copies of one point make k(k-1)/2 links. Nor do
they show that the stack has room for `Skeleton(points)` and `explain`, which recurse once for each
level of the grid. The grid is proved to have at most 32 levels.

## What's only tested
The numbers that a failure carries, how points, settings and failures are printed, `approximate()`,
and that the grid leaves few candidate links among scattered points, clusters and fields of wheels.
The times above were measured by hand.

The tests also compare the graphs and blockers with a slow model, on ties, lines, circles, repeated
points and extreme coordinates. They take every pair of up to 80 points, and some of the pairs of up
to 3,000. test/large.stet checks every link of a lattice of 90,000.
