# neighbors

This is a Stet package that links points which have nothing between them. Use it to turn a set of
places into a network, such as the footpaths between villages. You don't choose a number of
neighbors for each point, so dense and sparse areas are both joined well.

You give it points with integer coordinates, and it gives you their Gabriel graph, their
relative-neighborhood graph or any graph in between. These are known as the lune-based
beta-skeletons. For a pair that isn't linked, it names the point that's in the way.

Two points are linked if no point is strictly inside the region between them. A *setting*, which is
an exact fraction from 1 to 2, says how wide that region is:

| Setting | The region |
|-|-|
| `gabriel`, or 1 | The circle that has the link as its diameter |
| In between, such as `Setting(3, 2)` | The lens where two discs overlap, each that many times as wide as the link |
| `relative_neighborhood`, or 2 | Everything nearer to both ends than they are to each other |

## Your first program
You need `stet` on your PATH. Open a shell in this package's folder, and run these commands. They
make an empty folder beside it, start a program there, and add the package to that program.

```sh
package=$PWD
mkdir ../first-links
cd ../first-links
stet new . tool empty
stet add "$package" geo/neighbors
```

Replace what's in src/main.stet with this program. It links three points, and then asks why one of
the links is missing at a wider setting.

```stet
import geo/neighbors { Point, Setting, Skeleton, gabriel }

fn main() {
  skeleton = Skeleton([Point(0, 0), Point(10, 0), Point(5, 6)])
  for link in skeleton.links(gabriel) {
    Console.print("{link.a}-{link.b} lasts up to {link.last_setting}")
  }

  if skeleton.explain(0, 1, Setting(3, 2)) is :blocked(refusal) {
    Console.print("At 3/2, point {refusal.blocker} blocks 0-1")
  }
}
```

Run it from the same folder.

```sh
stet run
```

It prints each link with the widest setting that has it, and then the point that's in the way.

```text
0-1 lasts up to 61/50
0-2 lasts up to 2
1-2 lasts up to 2
At 3/2, point 2 blocks 0-1
```

## Building and asking
| Call | What it does |
|-|-|
| `Point(x, y)` | Makes a point. It fails with `PointOutOfRange` beyond ±1,000,000,000. |
| `Setting(numerator, denominator)` | Makes a setting. It fails with `SettingOutOfRange` unless both numbers are positive and the fraction is from 1 to 2. Settings have `==`, `is_wider_than(other)` and `approximate()`, which is a float. |
| `Skeleton(points)` | Does the work once, for all settings. Points are then named by their indexes. |
| `skeleton.links(setting)` | The graph, as `Link { a, b, last_setting }` with `a < b`, in order. A link is there up to and including its `last_setting`, which is 2 if it never disappears. |
| `skeleton.neighbors(setting)` | The same graph, as a sorted list of neighbors for each point. |
| `skeleton.neighbors_of(index, setting)` | One point's neighbors, in rising order, without making the other lists. It fails with `NoSuchPoint { index }` unless the index is a point's. |
| `skeleton.explain(a, b, setting)` | `:linked(Link)`, or `:blocked(Refusal { blocker, last_setting })`, whose `last_setting` is none if the pair is never linked. It fails with `BadPair` unless `a` and `b` are two different indexes of points. |

Points at the same place stay separate points. They're linked to each other, and have the same links
to the rest.

## Editing
A skeleton can be edited, and each edit reports which links it changed, for all settings at once.
Any valid place will do, and a skeleton may start empty or be emptied.

```stet
import geo/neighbors { Change, Point, Setting, Skeleton }

fn name(last: Setting?) -> Text { if last is some(setting) { "{setting}" } else { "none" } }

fn show(changes: [Change]) {
  for change in changes {
    Console.print("  {change.a}-{change.b}: {name(change.before)} to {name(change.after)}")
  }
}

fn main() {
  var skeleton = Skeleton([Point(0, 0), Point(10, 0)])
  addition = skeleton.add(Point(5, 6))
  Console.print("Added point {addition.index}")
  show(addition.changes)

  Console.print("If it moved to (5, 4)")
  show(skeleton.try_move(2, Point(5, 4)))

  removal = skeleton.remove(0)
  if removal.renumbered is some(last) { Console.print("Removed point 0, and {last} is now 0") }
  show(removal.changes)
}
```
```text
Added point 2
  0-1: 2 to 61/50
  0-2: none to 2
  1-2: none to 2
If it moved to (5, 4)
  0-1: 61/50 to none
Removed point 0, and 2 is now 0
  0-1: 61/50 to none
  0-2: 2 to none
```

| Call | What it does |
|-|-|
| `skeleton.add(point)` | Adds a point, which gets the next index. It returns `Addition { index, changes }`. |
| `skeleton.move(index, point)` | Moves a point, which keeps its index. It returns the changes. |
| `skeleton.move_all(moves)` | Makes a list of moves, each a `Move { index, point }`, one after another. An index that comes up more than once ends at its last place. It returns the changes of the whole list. |
| `skeleton.remove(index)` | Removes a point. The last point takes over its index, and no other index changes. It returns `Removal { renumbered, changes }`, where `renumbered` is the last point's old index, or none if that's the point that was removed. |
| `try_add`, `try_move`, `try_remove` | Return just what `add`, `move` or `remove` would, and leave the skeleton as it is. |

The changes are a list of `Change { a, b, before, after }`, with `a < b`, in the same order as links.
There's one for each pair whose last setting changed, and `before` or `after` is none if the pair
then has no link at any setting. Points are named by the indexes that they had before the edit, and
an added point by the one that it gets. Being renumbered isn't a change.

Moving, removing or trying either fails with `NoSuchPoint { index }` unless the index is a point's,
and then changes nothing.

A list of moves is one edit. Its report compares the end with the start, so a pair that several
moves change is listed once, and one that changes and then changes back isn't listed. If any index
in the list isn't a point's, the call names the first such index, and makes none of the moves.

```stet
import geo/neighbors { Move, Point, Skeleton }

fn main() {
  var skeleton = Skeleton([Point(0, 0), Point(10, 0), Point(5, 6)])
  changes = skeleton.move_all([
    Move { index: 2, point: Point(5, 4) },
    Move { index: 2, point: Point(5, 7) },
  ])

  Console.print("{changes.size} change")  // 0-1 goes from 61/50 to 37/25.
}
```
```text
1 change
```

## The demos and the benchmark
Run these from this package's folder. The first demo plans footpaths between five villages, and says
why some pairs don't get one. The second draws the three graphs side by side, in a picture that a
browser can open.

```sh
stet run demo/main.stet
mkdir -p tmp
stet run demo/picture.stet > tmp/picture.svg
```

The benchmark times building, asking and editing. Build it first, since `stet run` doesn't optimize.

```sh
stet build bench/main.stet -o tmp/bench
tmp/bench 100000 scattered
```

Its arguments are a number of points and one of the shapes in bench/shapes.stet. Add the word `grow`
after them to add the points one at a time. If you name no shape, it times them all, including the
slow ones, so start small. `tmp/bench 2000` takes about half a minute.

## Speed
The package is quick when the points are scattered or clustered. **It can be very slow when they lie
densely along rings, curves or slanted rows.** All the times here were measured by hand, so take
them as a rough guide.

A million scattered or clustered points take about 4 seconds and 200 MB to build. With a thousand
strays at all distances around them, that's 7 seconds and 420 MB. An edit among scattered points
only looks at those around it. These times are for a million of them, edited at random places:

| Call | Time |
|-|-|
| Building in one go | 4.5 s |
| Adding them all one at a time | 150 s |
| The first call of `links` | 45 ms |
| A later call of `links` | 11 ms |
| One call of `neighbors` | 160 ms |
| 100 calls of `explain` | 0.7 ms |
| 100 calls of `neighbors_of` | 1 ms |
| 100 calls of `add` | 15 ms |
| 100 calls of `try_add` | 20 ms |
| 100 calls of `move` | 39 ms |
| 100 calls of `try_move` | 34 ms |
| One `move_all` of 100 moves | 40 ms |
| 100 calls of `remove` | 26 ms |
| 100 calls of `try_remove` | 14 ms |

A list that moves a tenth of the points or more builds afresh. It takes little longer than building
from where the points end up, and needs memory for both skeletons. Shifting all of the million takes
4.6 s and 450 MB. A list that moves fewer points takes as long as its single moves.

### Shapes that are slow to build
When points densely line a wide gap, the time can grow with the square of their number, or faster.
So a shape that's quick at one size can be very slow at twice that size. A ring of radius
1,000,000,000 shows how sudden this is:

| Points in the ring | Time to build |
|-|-|
| 100,000 | 0.2 s |
| 200,000 | 5 to 10 s |
| 400,000 | Over 2 minutes |

These shapes slow down sooner:

| Shape | 25,000 points | 100,000 points |
|-|-|-|
| Two slanted rows, as far apart as they're long | 0.3 s | 2.5 s |
| A hub inside a ring | 1.2 s | 12 s |
| A small cluster inside a large ring | 3.4 s | 60 s |
| Two slanted rows, thousands of times farther apart than they're long | 4 s | 70 s |

Two rough slanted rows, 80 times farther apart than they're long, are slower still. They take 3.6 s
with 25,000 points, and 22 s with only 50,000.

### Edits that are slow
Edits and tries are slow in all of those shapes. They're also slow far outside the points, and on or
beside a row, a curve or a straight edge, since they look at all the points along it. So the order
of adding matters, and one edit can take far longer than the build did.

| Points | Time to build | Edit | Time to edit |
|-|-|-|-|
| A million scattered in a square of side 100,000 | 4.2 s | Try one place far outside | 3 to 100 ms, depending on the direction |
| The ring above, with 100,000 | 0.2 s | Move one point along it | 0.2 s |
| | | Try adding its center | 12 s |
| A lattice 1,000 wide and 100 high | 0.3 s | Add them all, row by row | 46 s |
| | | Add them all, shuffled | 7 s |
| 30,000 scattered | 0.1 s | Add them all, from the outside in | 40 s |
| | | Add them all, shuffled | 2 s |
| A winding track of 20,000 | 22 ms | Add them all, in order | 39 s |
| | | Add them all, shuffled | 58 s |
| A slanted row of 5,000 | 4 ms | Shift 499 far away, in one list | 1.4 s |
| | | Shift 500 or all, in a list that builds afresh | 5 ms |

If you have the points already, build from them in one go. If you don't need the reports, it's also
quicker to build afresh than to do any of these:
- Move more than about 2% of a set of scattered points.
- Make more than about fifty edits far outside a million points. Each can take 100 ms, and building
  takes under 5 s.
- Make even a few edits along a row or a curve.

## What's proved
Stet's prover has checked that these hold for any points and any setting:
- `links` has exactly the pairs with no point strictly inside their region, each once and in order,
  and `explain` agrees.
- `neighbors` and `neighbors_of` give a point exactly the others that it's linked to, each once and
  in rising order.
- Widening the region only removes links.
- The graph is connected: however you split the points in two, a link crosses the split.
- A point on the region's border never blocks a link.
- Every refusal names a point that's strictly inside the region. It's the first to enter as the
  region widens from the link's midpoint, and the lowest index if several tie. So a pair has the
  same blocker at every setting that refuses it, whichever end you give first.
- Every `last_setting` is exact. The link is there at that setting and all narrower ones, and at no
  wider one.
- Each edit changes the list of points as described above. After any run of edits, every answer,
  including which blocker is named, is the one that building afresh from those points would give.
- A report lists exactly the pairs whose last setting changed, each once and in order, with the
  right values before and after. It gives the right new or renumbered index.
- A list of moves ends with the same points, and so the same answers, as making those moves singly
  in that order. A list of one move gives the same report as the single move.
- A try gives the same report as its edit would. Neither a try nor an edit that fails changes
  anything.
- Settings are in lowest terms, and two are `==` exactly when their fractions are equal.
- A call fails exactly when "Building and asking" or "Editing" says that it does. `NoSuchPoint`
  names the index that was given, or the first bad one in a list of moves.
- Making a point, a setting or a skeleton, and every query, edit and try, comes to an end. None of
  them panics, overflows or reads out of range, unless it runs out of memory or stack.

proved.stet states the main laws, and ties the region to its usual definition.

The proofs set no limit on time or memory, and k copies of one point make k(k-1)/2 links. Nor do
they show that the stack has room for `Skeleton(points)`, `explain`, `neighbors_of`, edits and
tries, which recurse once for each level of the grid. The grid is proved to have at most 32 levels.

## What's only tested
Tests check these on chosen examples, but nothing proves them:
- A `PointOutOfRange`, a `SettingOutOfRange` or a `BadPair` says what was wrong.
- Points, settings and failures print correctly, and `approximate()` gives the right float.
- A program that uses the package can be proved and released. One that trusts a published version
  can assume its claims.
- The search looks at few candidate links among scattered points, clusters and many small rings with
  hubs. Edits don't wear down the grid that it uses.
- Among a million scattered points, a hundred edits or tries at places among the points take less
  time than building once, and so do a hundred calls of `neighbors_of`. A list of a hundred moves
  takes about as long as making them singly, and at most twice as long.
- A list that moves a tenth of the points or more takes at most ten times as long as two builds: one
  of the points before it, and one of those after.

As a second check on the proofs, tests compare the graphs, blockers and reports with a slow, plain
model, on ties, lines, circles, repeated points and extreme coordinates.

If you're going to change the package, start with AGENTS.md.
