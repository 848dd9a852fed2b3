# Reviews

## 2027-01-09, of 13d0455

### Bug: a program that uses the package can't be released
**Input.** Follow README.md's "Using it":
1. Make a program with `stet new app tool`, and delete the starter's src/main.tests, src/rules.stet
   and test/run.sh.
2. In it, run `stet add PATH/TO/THIS/FOLDER geo/neighbors`.
3. Put README.md's first example in src/main.stet, and run `stet check --fix`, which passes.
4. Run `stet release`.

**The right answer** is a release in out/main. SPEC.md asks for "a package that other programs
import", and `stet release` is how such a program ships. The same steps do give a release with the
package as it was at 0bfa17e, before editing was added. They fail at 9804bd8, just after that.

**What it did** (stet 20270105-b000e3838). It built nothing, and ended with:

```text
The release wasn't built.
release: FAILED: 4 claims aren't proved (deps/geo.neighbors/geometry/lens.stet:67, deps/geo.neighbors/link_table.stet:206, deps/geo.neighbors/neighbors.stet:68 and 1 more).
```

The details say that it couldn't prove `blocks.size <= 1 << 48` at link_table.stet:206, or
`sites.size <= 1 << 48` at search/grid.stet:321. A main that only builds a skeleton of two points
and counts its links fails the same way. README.md's `move_all` example fails too, and also names
search/grid.stet:308. A main that doesn't use the package releases.

The package's own checks don't show this. `stet release demo/main.stet` passes inside this project.
In the caller, `stet run` and `stet build` work, and `stet prove deps` proves all 214 claims, but
the release still fails afterward.

### For the owner to decide
These come under README.md's warning about rows and curves, so I don't count them as bugs. But they
go beyond the single edits that the owner accepted.
- **Should adding points along a winding track stay slow?** I took steps of 1,000, turning by about
  0.02 radians at random each time, as a GPS trace might. Adding 40,000 such points one at a time
  took 181 s, and building from them took 0.05 s.
- **Should `move_all` stay slow when only the shapes on the way are slow?** Shifting all of the
  5,000 points (30i, 20i) by (-20,000,000, 30,000,000) took 15 s and changed no link. Building that
  row takes 3 ms.
- **Should README.md say that an edit can take far longer than the build did?** A ring of 100,000
  points and radius 1,000,000,000 built in 0.17 s, and `try_add` at its center took 11 s. "About as
  long as building again" is true only of the points after the edit.

### What I tried
I found no wrong answer and no panic.
- From a separate program, 69,000 calls matched a brute-force model that I wrote in Python: every
  edit and try, `links`, `neighbors`, `neighbors_of` and `explain`. The sets had ties, copies, exact
  circles, rows, extreme coordinates and points astride the grid's lines. Settings were at links'
  exact last settings or had 63-bit terms. Lists of moves had repeats, round trips and bad indexes.
- I timed building and editing on about 50 shapes of up to 1.1 million points, including lattices,
  lakes, streets, level and slanted rows, rings and piles of copies. Only rows, curves and copies
  were slow, as README.md says. Its times for a million scattered points built in one go held.
- README.md's three examples print what it says.

## 2027-01-09, of c1aefe9

This review looked where the one above didn't. It found more ways to meet that review's bug, and one
small bug of speed. It found no wrong answer and no panic.

### Still open: the bug above also breaks a caller's `stet prove`, and shows in `stet publish`
**Input.** Take steps 1 to 3 above, and run `stet prove` in the caller. Separately, in this project,
run `stet publish SOME/FOLDER neighbors 1.0.0`.

**The right answer** is what the package gave at 0bfa17e. The caller's `stet prove` passes, and
`stet publish` says "Programs that trust neighbors will assume its claims."

**What it did** (stet 20270105-b000e3838).
- The caller's `stet prove` ends with "NOT READY: it compiles, but 3 claims aren't proved", and 4
  with `--thorough`. So a caller with this project's own gate can't pass it, even if it never
  releases. README.md only warns about `stet release`.
- `stet publish` writes a release, but says "Programs that trust neighbors will have to prove the
  claims that they rely on". Its reason is `malformed-claim` at edits.stet:178 and 299, which isn't
  the reason that the failed release gives. So check both after a fix. It gave that error at 9804bd8
  too.

### Small bug: a hundred tries far from a million scattered points take longer than building
**Input.** Build this with `stet build`, and time the last two lines.

```stet
var rng = random.new(1)
points = List.filled_by(1_000_000, _ => Point(rng.below(100_000), rng.below(100_000)))
skeleton = Skeleton(points)
for i in 0..100 { _ = skeleton.try_add(Point(200_000_000 + 1000 * i, 900_000_000)) }
```

**The right answer** is about 2 s or less for the tries. README.md says that an edit far outside all
the points "takes up to about 20 ms". NOTES.md says that a hundred tries among a million scattered
points take less time than building once. There's no row or curve here.

**What it did.** In three runs, the tries took 8.5, 9.7 and 9.4 s, and building took 4.9, 5.1 and
6.3 s. That's about 90 ms a try. The direction matters: near (-900,000,000, 100,000,000), a hundred
took 0.3 s. The editing ticket only asked for this speed "at scattered places", and it held there,
so the owner may prefer to correct the two sentences.

### For the owner to decide
- **Should the order of adding points matter this much?** Each of these edits is beside a straight
  edge or a wide gap, so I don't count it as a bug. But README.md's warning names a *lone* row or
  ring, and these sets are a filled lattice and plain scatter.

  | Points | Built in one go | Added in random order | Added in another order |
  |-|-|-|-|
  | A lattice 1,000 wide and 500 high | 2.6 s | 71 s | 421 s, row by row |
  | 90,000 scattered in a square | 0.4 s | 9 s | 330 s, farthest from the center first |

- **Should README.md's "about 4 seconds and 200 MB" allow for strays?** I added 1,000 points to the
  million above, each within ±(100,000 << k) on both axes, for a random k from 0 to 13. Building
  then took 9 s and 410 MB, against 4 to 5 s and 190 MB without them.

### What I tried
- I grew one skeleton to as many as 30,000 points and took it back to three, five times over, with
  sparse points and with many copies. A graph kept only from the reports of those 214,000 edits
  matched fresh builds, and so did `links` and the blockers that I sampled.
- I timed building, queries and tries on 27 shapes of about 200,000 points, such as rough level
  rows, heavy tails, time series, snapped data, a fractal and distant pairs of plots. Only tries on
  bare rows and building with many copies were slow, as README.md says. I also timed far edits on
  14 sets of a million, and adding points in sorted orders.
- The package gave answers in a web page's test, in a server's handler and in tasks, the last two
  on a very deep grid. Its tests pass optimized and as Wasm, apart from one with tasks that those
  builds leave out. As JavaScript none fails, but one runs out of time.
- Failures' messages, printing and `approximate()` were right on extreme numbers. Passing a
  skeleton's own points to its edits worked, and left an earlier copy as it was. Both demos run.
