// Adds, moves and removes points, and reports which links that changes.

part of neighbors

// A pair whose last setting an edit changes. a is the lower index, and both are from before the
// edit, except that an added point has the index that it gets. none means no link at any setting.
pub data Change { a: Size, b: Size, before: Setting?, after: Setting? }

// index is the new point's.
pub data Addition { index: Size, changes: List<Change> }

// renumbered is the old index of the point that takes over the removed one's, if any does.
pub data Removal { renumbered: Size?, changes: List<Change> }

// The point at `index` goes to `point`.
pub data Move { index: Int, point: Point }

// Adds a point, which gets the next index.
pub fn Skeleton.add(edit self, point: Point) -> ignorable Addition {
  claim terminates
  claim never panics except ["deep recursion"]
  claim @points == old @points + [point]
  claim result == (old self).try_add(point)

  addition = @try_add(point)
  spec before = self
  record(edit @table, addition.changes)
  proof report_updates_the_record(
    before.table,
    @table,
    addition.changes,
    @points,
    @points + [point],
    none,
  )
  @root = @root.including(Site { index: addition.index, point })
  @points.push(point)
  addition
}

// Moves a point, which keeps its index.
pub fn Skeleton.move(edit self, index: Int, point: Point) -> ignorable List<Change>
    fails NoSuchPoint {
  claim terminates
  claim never panics except ["deep recursion"]
  claim succeeds == (0 <= index < (old @points).size)
  claim if fails problem { problem.index == index and identical(self, old self) }
  claim if succeeds { @points == (old @points).with_item_at(index, point) }
  claim if succeeds { result == (old self).try_move(index, point) }

  site = @site(index)
  changes = @try_move(index, point)
  spec before = self
  record(edit @table, changes)
  proof report_updates_the_record(
    before.table,
    @table,
    changes,
    @points,
    @points.with_item_at(index, point),
    none,
  )
  @root = @root.excluding(site).including(Site { index, point })
  @points[index] = point
  changes
}

// Makes the moves in order, as one edit. The report compares the end with the start, so it leaves
// out a pair that changes and then changes back.
pub fn Skeleton.move_all(edit self, moves: [Move]) -> ignorable List<Change> fails NoSuchPoint {
  claim terminates
  claim never panics except ["deep recursion"]
  claim succeeds == every move in moves { 0 <= move.index < (old @points).size }
  claim if fails problem {
    identical(self, old self)
      and problem.index == moves.first_where(move => not (0 <= move.index < @points.size))?.index
  }

  claim if succeeds { @points == moved(old @points, moves) }
  claim if succeeds { is_report(result, old @points, @points, none) }

  // An edit that fails has to change nothing, so every index is checked before the first move.
  for move in moves { _ = @site(move.index) }

  // Single moves pay for every shape on the way, which can be far slower than either end.
  if moves_a_tenth(moves, @points.size) { return @rebuild_after(moves) }

  var originals = Map<Pair, Setting?>()
  for at, move in moves {
    invariant @points == moved(old @points, moves[..at])
    invariant remembers(originals, @table, old @points)

    spec before = self
    spec earlier = originals
    changes = @move(move.index, move.point)
    keep_originals(edit originals, changes)
    proof originals_outlast_a_move(earlier, originals, before, self, changes, old @points)
  }

  report = changes_since(originals, @table)
  proof differences_are_the_report(originals, @table, report, old @points, @points)
  report
}

// Removes a point. The last point takes over its index, unless it was itself the last.
pub fn Skeleton.remove(edit self, index: Int) -> ignorable Removal fails NoSuchPoint {
  claim terminates
  claim never panics except ["deep recursion"]
  claim succeeds == (0 <= index < (old @points).size)
  claim if fails problem { problem.index == index and identical(self, old self) }
  claim if succeeds { @points == (old @points).swap_removed(index) }
  claim if succeeds { result == (old self).try_remove(index) }

  site = @site(index)
  removal = @try_remove(index)
  spec before = self
  spec after = @points.swap_removed(index)
  record(edit @table, removal.changes)
  proof report_updates_the_record(before.table, @table, removal.changes, @points, after, index)
  @root = @root.excluding(site)
  if removal.renumbered is some(last) {
    point = @points[last]
    others = candidates.around(@root, point)
    proof last_point_can_be_renumbered(@table, @root, @points, index, others)
    renumber(edit @table, others, last, index)
    @root = @root.excluding(Site { index: last, point }).including(Site { index, point })
  }

  @points.swap_remove(index)
  removal
}

// What `add` would report.
pub fn Skeleton.try_add(self, point: Point) -> Addition {
  claim terminates
  claim never panics except ["deep recursion"]
  claim result.index == @points.size
  claim is_report(result.changes, @points, @points + [point], none)

  Addition { index: @points.size, changes: @changes(@points.size, point) }
}

// What `move` would report.
pub fn Skeleton.try_move(self, index: Int, point: Point) -> List<Change> fails NoSuchPoint {
  claim terminates
  claim never panics except ["deep recursion"]
  claim succeeds == (0 <= index < @points.size)
  claim if fails problem { problem.index == index }
  claim if succeeds {
    is_report(result, @points, @points.with_item_at(index, point), none)
  }

  @changes(@site(index).index, point)
}

// What `remove` would report.
pub fn Skeleton.try_remove(self, index: Int) -> Removal fails NoSuchPoint {
  claim terminates
  claim never panics except ["deep recursion"]
  claim succeeds == (0 <= index < @points.size)
  claim if fails problem { problem.index == index }
  claim if succeeds {
    is_report(result.changes, @points, @points.swap_removed(index), index)
  }

  claim if succeeds {
    if index == @points.size - 1 {
      result.renumbered is none
    } else {
      result.renumbered == @points.size - 1
    }
  }

  changes = @changes(@site(index).index, none)
  last = @points.size - 1
  Removal { renumbered: if index < last { last } else { none }, changes }
}

// Whether a list moves at least a tenth of the points. One that comes up again only counts once.
fn moves_a_tenth(moves: [Move], point_count: Size) -> Bool {
  var indexes = Set<Int>()
  for move in moves {
    indexes.add(move.index)
    if 10 * indexes.size >= point_count { return true }
  }

  false
}

// Builds afresh from where the moves leave the points, and reports what that changes.
fn Skeleton.rebuild_after(edit self, moves: [Move]) -> List<Change> {
  proved require every move in moves { 0 <= move.index < @points.size }
  claim @points == moved(old @points, moves)
  claim is_report(result, old @points, @points, none)

  var points = copy @points
  for move in moves { points[move.index] = move.point }

  earlier = replace(edit self, Skeleton(points))
  changes_between(earlier, self)
}

// What would change if the point at an index, which may be the next one, were at a place or gone.
fn Skeleton.changes(self, index: Size, place: Point?) -> List<Change> {
  proved require is_edit(@points, index, place)
  claim is_report(
    result,
    @points,
    edited(@points, index, place),
    if place is none { index } else { none },
  )

  var pairs = List<(Size, Size)>()
  if @points.get(index) is some(point) { pairs.append(@pairs_at(index, point)) }
  if place is some(point) { pairs.append(@pairs_at(index, point)) }

  // A pair can only change if the point matters to it at its old place or at its new one.
  prove covers_changes(pairs, @points, index, @points.get(index))
  prove covers_changes(pairs, @points, index, place)

  spec compared = pairs
  changes = changes_among(
    pairs,
    before: (a, b) => @table.get(a, b),
    after: (a, b) => @last_setting_after(index, place, a, b),
  )
  proof changes_are_the_report(@table, @points, index, place, compared, changes)
  changes
}

// The pairs whose links may depend on the point at an index being at a place, including its own.
fn Skeleton.pairs_at(self, index: Size, place: Point) -> List<(Size, Size)> {
  claim every pair in result { pair.0 < pair.1 }
  claim covers_changes(result, @points, index, place)

  others = candidates.around(@root, place, ignored: index)
  own = others.map(other => link_table.pair_of(index, other.index))
  nearby = affected.pairs(@root, place, ignored: index)
  proof pairs_cover_changes(@root, @points, index, place, others, own + nearby)
  own + nearby
}

fn Skeleton.last_setting_after(self, index: Size, place: Point?, a: Size, b: Size) -> Setting? {
  claim lasts_with(@points, index, place, a, b, result)

  from = try if a == index { place } else { @points.get(a) }
  to = try if b == index { place } else { @points.get(b) }
  first = blockers.first(@root, from, to, :any_in_circle, ignored: index)
  prove every setting: Setting {
    is_clear_without(@points, index, from, to, setting)
      == not blockers.clearance(first).is_below(Ratio.of(setting))
  } by {
    first_decides_without(@root, @points, index, from, to, first, setting)
  }

  // The grid doesn't have the point at its new place, where it may be the first to enter.
  if place is some(point)
      and lens.entry_width(from, to, point) is some(entry)
      and entry.is_below(blockers.clearance(first)) {
    return last_setting(Blocker { site: Site { index, point }, entry })
  }

  last_setting(first)
}

fn record(edit table: LinkTable, changes: [Change]) {
  proved require are_in_order(changes)
  claim has_recorded(table, old table, changes)

  for change in changes { table.set(change.a, change.b, change.after) }
}

// Keeps the last setting that each pair had before its first change.
fn keep_originals(edit originals: Map<Pair, Setting?>, changes: [Change]) {
  claim has_kept(originals, old originals, changes)

  for at, change in changes {
    invariant has_kept(originals, old originals, changes[..at])

    pair = (change.a, change.b)
    if not originals.has(pair) { originals[pair] = change.before }
  }
}

// The pairs whose last settings are no longer their original ones, in order.
fn changes_since(originals: Map<Pair, Setting?>, table: LinkTable) -> List<Change> {
  proved require every pair, _ in originals { pair.0 < pair.1 }
  claim are_in_order(result)
  claim are_differences(result, originals, table)

  changes_among(
    originals.keys(),
    before: (a, b) => originals[(a, b)],
    after: (a, b) => table.get(a, b),
  )
}

// The pairs whose last settings differ between two skeletons, in order.
fn changes_between(earlier: Skeleton, later: Skeleton) -> List<Change> {
  claim is_report(result, earlier.points, later.points, none)

  pairs = earlier.linked_pairs() + later.linked_pairs()
  prove has_every_link(pairs, earlier.table)
  prove has_every_link(pairs, later.table)

  changes_among(
    pairs,
    before: (a, b) => earlier.table.get(a, b),
    after: (a, b) => later.table.get(a, b),
  )
}

// Reports on those of the pairs whose last settings differ. They may come in any order, or twice.
fn changes_among(
  take pairs: List<Pair>,
  before: pure fn(Size, Size) -> Setting?,
  after: pure fn(Size, Size) -> Setting?,
) -> List<Change> {
  proved require every pair in pairs { pair.0 < pair.1 }
  claim are_in_order(result)
  claim every change in result {
    (old pairs).has((change.a, change.b))
      and change.before != change.after
      and change.before == before(change.a, change.b)
      and change.after == after(change.a, change.b)
  }

  claim every pair in old pairs {
    before(pair.0, pair.1) == after(pair.0, pair.1) or lists(result, pair.0, pair.1)
  }

  pairs.sort()
  pairs.dedup()

  var changes = List<Change>()
  for at, (a, b) in pairs {
    invariant are_in_order(changes)
    invariant every change in changes {
      (any i in 0..at { pairs[i] == (change.a, change.b) })
        and change.before != change.after
        and change.before == before(change.a, change.b)
        and change.after == after(change.a, change.b)
    }

    invariant every pair in pairs[..at] {
      before(pair.0, pair.1) == after(pair.0, pair.1) or lists(changes, pair.0, pair.1)
    }

    change = Change { a, b, before: before(a, b), after: after(a, b) }
    if change.before != change.after { changes.push(change) }
  }

  changes
}

// The pairs that are linked at any setting, and so at the narrowest.
fn Skeleton.linked_pairs(self) -> List<Pair> {
  claim every pair in result { pair.0 < pair.1 }
  claim has_every_link(result, @table)

  @links(gabriel).map(link => (link.a, link.b))
}

// Hands a point's links to an index that has none. Its neighbors are all among the others.
fn renumber(edit table: LinkTable, others: [Site], from: Size, to: Size) {
  proved require can_renumber(table, others, from, to)
  claim every a: Size {
    every b: Size {
      table.get(a, b) == (old table).get(swapped(a, from, to), swapped(b, from, to))
    }
  }

  for at, other in others {
    invariant every a: Size {
      every b: Size {
        a == from or a == to or b == from or b == to or table.get(a, b) == (old table).get(a, b)
      }
    }

    invariant every b: Size {
      if b != from and any i in 0..at { others[i].index == b } {
        table.get(from, b) is none and table.get(to, b) == (old table).get(from, b)
      } else {
        table.get(from, b) == (old table).get(from, b) and table.get(to, b) is none
      }
    }

    table.set(to, other.index, table.get(from, other.index))
    table.set(from, other.index, none)
  }
}

// The claims above are written in these terms. One that a `proved require` names has to be here and
// not in proofs/, or a published version leaves all of its proofs to its users.

// The points after some moves, made in order. A move whose index isn't a point's is left out.
pub spec fn moved(points: [Point], moves: [Move]) -> [Point] {
  claim result.size == points.size

  last = moves.last() else return points
  before = moved(points, moves[..moves.size - 1])
  if 0 <= last.index < points.size { before.with_item_at(last.index, last.point) } else { before }
}

// Whether the changes are exactly the pairs whose last settings differ between two lists of points,
// in order. `removed` is the index that the last point took over, if one was removed.
pub spec fn is_report(changes: [Change], before: [Point], after: [Point], removed: Size?) -> Bool {
  opaque
  are_in_order(changes)
    and (every change in changes { is_true_change(change, before, after, removed) })
    and every a: Size {
      every b: Size {
        every setting: Setting {
          if a < b
              and are_neighbors(before, a, b, setting)
                != end_as_neighbors(after, removed, a, b, setting) {
            lists(changes, a, b)
          }
        }
      }
    }
}

pub spec fn is_true_change(
  change: Change,
  before: [Point],
  after: [Point],
  removed: Size?,
) -> Bool {
  change.before != change.after and every setting: Setting {
    reaches(change.before, setting) == are_neighbors(before, change.a, change.b, setting)
      and reaches(change.after, setting)
        == end_as_neighbors(after, removed, change.a, change.b, setting)
  }
}

// Whether two points, named as they were before an edit, are neighbors after it. A removed point
// trades indexes with the last one, and so is left past the end.
pub spec fn end_as_neighbors(
  after: [Point],
  removed: Size?,
  a: Size,
  b: Size,
  setting: Setting,
) -> Bool {
  index = removed else return are_neighbors(after, a, b, setting)
  last = Size.of(after.size) else return false
  are_neighbors(after, swapped(a, last, index), swapped(b, last, index), setting)
}

spec fn is_edit(points: [Point], index: Size, place: Point?) -> Bool {
  index < points.size or (index == points.size and place is not none)
}

spec fn can_renumber(table: LinkTable, others: [Site], from: Size, to: Size) -> Bool {
  from != to
    and others.all_distinct(other => other.index)
    and (every other in others { other.index != to })
    and table.get(from, from) is none
    and (every b: Size { table.get(to, b) is none })
    and every b: Size {
      table.get(from, b) is none or any other in others { other.index == b }
    }
}

spec fn swapped(index: Size, one: Size, other: Size) -> Size {
  if index == one { other } else if index == other { one } else { index }
}

spec fn lists(changes: [Change], a: Size, b: Size) -> Bool {
  any change in changes { change.a == a and change.b == b }
}

spec fn are_in_order(changes: [Change]) -> Bool {
  every j in 0..changes.size {
    changes[j].a < changes[j].b
      and every i in 0..j { (changes[i].a, changes[i].b) < (changes[j].a, changes[j].b) }
  }
}
