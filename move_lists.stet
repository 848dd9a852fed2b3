// Makes a list of moves as one edit, either one move at a time or by building afresh.

part of neighbors

// The point at `index` goes to `point`.
pub data Move { index: Int, point: Point }

// Makes the moves in order, as one edit. The report compares the end with the start, so it leaves
// out a pair that changes and then changes back.
pub fn Skeleton.move_all(edit self, moves: [Move]) -> ignorable List<Change> fails NoSuchPoint {
  claim terminates
  claim never panics except ["deep recursion"]
  claim succeeds == every move in moves { 0 <= move.index < (old @points).size }
  claim if fails problem {
    identical(self, old self)
      and problem.index == moves.first_where(move => not (0 <= move.index < @points.size))?.index
  }

  claim if succeeds { @points == moved(old @points, moves) }
  claim if succeeds { is_report(result, old @points, @points, none) }

  // An edit that fails has to change nothing, so every index is checked before the first move.
  for move in moves { _ = @site(move.index) }

  // Single moves pay for every shape on the way, which can be far slower than either end.
  if moves_a_tenth(moves, @points.size) { @move_by_building(moves) } else { @move_singly(moves) }
}

// Whether a list moves at least a tenth of the points. One that comes up again only counts once.
fn moves_a_tenth(moves: [Move], point_count: Size) -> Bool {
  var indexes = Set<Int>()
  for move in moves {
    indexes.add(move.index)
    if 10 * indexes.size >= point_count { return true }
  }

  false
}

// Makes the moves one at a time, and reports what they change between them.
fn Skeleton.move_singly(edit self, moves: [Move]) -> List<Change> fails NoSuchPoint {
  proved require every move in moves { 0 <= move.index < @points.size }
  claim succeeds and @points == moved(old @points, moves)
  claim succeeds and is_report(result, old @points, @points, none)

  var originals = Map<Pair, Setting?>()
  for at, move in moves {
    invariant @points == moved(old @points, moves[..at])
    invariant remembers(originals, @table, old @points)

    spec before = self
    spec earlier = originals
    changes = @move(move.index, move.point)
    keep_originals(edit originals, changes)
    proof originals_outlast_a_move(earlier, originals, before, self, changes, old @points)
  }

  report = changes_among(
    originals.keys(),
    before: (a, b) => originals[(a, b)],
    after: (a, b) => @table.get(a, b),
  )
  proof differences_are_the_report(originals, @table, report, old @points, @points)
  report
}

// Keeps the last setting that each pair had before its first change.
fn keep_originals(edit originals: Map<Pair, Setting?>, changes: [Change]) {
  claim has_kept(originals, old originals, changes)

  for at, change in changes {
    invariant has_kept(originals, old originals, changes[..at])

    pair = (change.a, change.b)
    if not originals.has(pair) { originals[pair] = change.before }
  }
}

// Builds afresh from where the moves leave the points, and reports what that changes.
fn Skeleton.move_by_building(edit self, moves: [Move]) -> List<Change> {
  proved require every move in moves { 0 <= move.index < @points.size }
  claim @points == moved(old @points, moves)
  claim is_report(result, old @points, @points, none)

  var points = copy @points
  for move in moves { points[move.index] = move.point }

  earlier = replace(edit self, Skeleton(points))
  pairs = earlier.linked_pairs() + @linked_pairs()
  prove has_every_link(pairs, earlier.table)
  prove has_every_link(pairs, @table)

  changes_among(pairs, before: (a, b) => earlier.table.get(a, b), after: (a, b) => @table.get(a, b))
}

// The pairs that are linked at any setting, and so at the narrowest.
fn Skeleton.linked_pairs(self) -> List<Pair> {
  claim every pair in result { pair.0 < pair.1 }
  claim has_every_link(result, @table)

  @links(gabriel).map(link => (link.a, link.b))
}

// The claims above are written in these terms.

// The points after some moves, made in order. A move whose index isn't a point's is left out.
pub spec fn moved(points: [Point], moves: [Move]) -> [Point] {
  claim result.size == points.size

  last = moves.last() else return points
  before = moved(points, moves[..moves.size - 1])
  if 0 <= last.index < points.size { before.with_item_at(last.index, last.point) } else { before }
}
