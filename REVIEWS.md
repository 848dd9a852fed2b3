# Reviews

## 2027-01-09, of 13d0455

### Bug: a program that uses the package can't be released
**Input.** Follow README.md's "Using it":
1. Make a program with `stet new app tool`, and delete the starter's src/main.tests, src/rules.stet
   and test/run.sh.
2. In it, run `stet add PATH/TO/THIS/FOLDER geo/neighbors`.
3. Put README.md's first example in src/main.stet, and run `stet check --fix`, which passes.
4. Run `stet release`.

**The right answer** is a release in out/main. SPEC.md asks for "a package that other programs
import", and `stet release` is how such a program ships. The same steps do give a release with the
package as it was at 0bfa17e, before editing was added. They fail at 9804bd8, just after that.

**What it did** (stet 20270105-b000e3838). It built nothing, and ended with:

```text
The release wasn't built.
release: FAILED: 4 claims aren't proved (deps/geo.neighbors/geometry/lens.stet:67, deps/geo.neighbors/link_table.stet:206, deps/geo.neighbors/neighbors.stet:68 and 1 more).
```

The details say that it couldn't prove `blocks.size <= 1 << 48` at link_table.stet:206, or
`sites.size <= 1 << 48` at search/grid.stet:321. A main that only builds a skeleton of two points
and counts its links fails the same way. README.md's `move_all` example fails too, and also names
search/grid.stet:308. A main that doesn't use the package releases.

The package's own checks don't show this. `stet release demo/main.stet` passes inside this project.
In the caller, `stet run` and `stet build` work, and `stet prove deps` proves all 214 claims, but
the release still fails afterward.

### For the owner to decide
These come under README.md's warning about rows and curves, so I don't count them as bugs. But they
go beyond the single edits that the owner accepted.
- **Should adding points along a winding track stay slow?** I took steps of 1,000, turning by about
  0.02 radians at random each time, as a GPS trace might. Adding 40,000 such points one at a time
  took 181 s, and building from them took 0.05 s.
- **Should `move_all` stay slow when only the shapes on the way are slow?** Shifting all of the
  5,000 points (30i, 20i) by (-20,000,000, 30,000,000) took 15 s and changed no link. Building that
  row takes 3 ms.
- **Should README.md say that an edit can take far longer than the build did?** A ring of 100,000
  points and radius 1,000,000,000 built in 0.17 s, and `try_add` at its center took 11 s. "About as
  long as building again" is true only of the points after the edit.

### What I tried
I found no wrong answer and no panic.
- From a separate program, 69,000 calls matched a brute-force model that I wrote in Python: every
  edit and try, `links`, `neighbors`, `neighbors_of` and `explain`. The sets had ties, copies, exact
  circles, rows, extreme coordinates and points astride the grid's lines. Settings were at links'
  exact last settings or had 63-bit terms. Lists of moves had repeats, round trips and bad indexes.
- I timed building and editing on about 50 shapes of up to 1.1 million points, including lattices,
  lakes, streets, level and slanted rows, rings and piles of copies. Only rows, curves and copies
  were slow, as README.md says. Its times for a million scattered points built in one go held.
- README.md's three examples print what it says.
