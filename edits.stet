// Adds, moves or removes one point, and reports which links that changes.

part of neighbors

// index is the new point's.
pub data Addition { index: Size, changes: List<Change> }

// renumbered is the old index of the point that takes over the removed one's, if any does.
pub data Removal { renumbered: Size?, changes: List<Change> }

// Adds a point, which gets the next index.
pub fn Skeleton.add(edit self, point: Point) -> ignorable Addition {
  claim terminates
  claim never panics except ["deep recursion"]
  claim @points == old @points + [point]
  claim result == (old self).try_add(point)

  addition = @try_add(point)
  spec before = self
  apply_changes(edit @table, addition.changes)
  proof report_keeps_table_true(
    before.table,
    @table,
    addition.changes,
    @points,
    @points + [point],
    none,
  )
  @root = @root.including(Site { index: addition.index, point })
  @points.push(point)
  addition
}

// Moves a point, which keeps its index.
pub fn Skeleton.move(edit self, index: Int, point: Point) -> ignorable List<Change>
    fails NoSuchPoint {
  claim terminates
  claim never panics except ["deep recursion"]
  claim succeeds == (0 <= index < (old @points).size)
  claim if fails problem { problem.index == index and identical(self, old self) }
  claim if succeeds { @points == (old @points).with_item_at(index, point) }
  claim if succeeds { result == (old self).try_move(index, point) }

  site = @site(index)
  changes = @try_move(index, point)
  spec before = self
  apply_changes(edit @table, changes)
  proof report_keeps_table_true(
    before.table,
    @table,
    changes,
    @points,
    @points.with_item_at(index, point),
    none,
  )
  @root = @root.excluding(site).including(Site { index, point })
  @points[index] = point
  changes
}

// Removes a point. The last point takes over its index, unless it was itself the last.
pub fn Skeleton.remove(edit self, index: Int) -> ignorable Removal fails NoSuchPoint {
  claim terminates
  claim never panics except ["deep recursion"]
  claim succeeds == (0 <= index < (old @points).size)
  claim if fails problem { problem.index == index and identical(self, old self) }
  claim if succeeds { @points == (old @points).swap_removed(index) }
  claim if succeeds { result == (old self).try_remove(index) }

  site = @site(index)
  removal = @try_remove(index)
  spec before = self
  spec after = @points.swap_removed(index)
  apply_changes(edit @table, removal.changes)
  proof report_keeps_table_true(before.table, @table, removal.changes, @points, after, index)
  @root = @root.excluding(site)
  if removal.renumbered is some(last) {
    point = @points[last]
    others = candidates.around(@root, point)
    proof last_point_can_be_renumbered(@table, @root, @points, index, others)
    renumber(edit @table, others, last, index)
    @root = @root.excluding(Site { index: last, point }).including(Site { index, point })
  }

  @points.swap_remove(index)
  removal
}

// What `add` would report.
pub fn Skeleton.try_add(self, point: Point) -> Addition {
  claim terminates
  claim never panics except ["deep recursion"]
  claim result.index == @points.size
  claim is_report(result.changes, @points, @points + [point], none)

  Addition { index: @points.size, changes: @report_on(@points.size, point) }
}

// What `move` would report.
pub fn Skeleton.try_move(self, index: Int, point: Point) -> List<Change> fails NoSuchPoint {
  claim terminates
  claim never panics except ["deep recursion"]
  claim succeeds == (0 <= index < @points.size)
  claim if fails problem { problem.index == index }
  claim if succeeds {
    is_report(result, @points, @points.with_item_at(index, point), none)
  }

  @report_on(@site(index).index, point)
}

// What `remove` would report.
pub fn Skeleton.try_remove(self, index: Int) -> Removal fails NoSuchPoint {
  claim terminates
  claim never panics except ["deep recursion"]
  claim succeeds == (0 <= index < @points.size)
  claim if fails problem { problem.index == index }
  claim if succeeds {
    is_report(result.changes, @points, @points.swap_removed(index), index)
  }

  claim if succeeds {
    if index == @points.size - 1 {
      result.renumbered is none
    } else {
      result.renumbered == @points.size - 1
    }
  }

  changes = @report_on(@site(index).index, none)
  last = @points.size - 1
  Removal { renumbered: if index < last { last } else { none }, changes }
}

// What would change if the point at an index, which may be the next one, were at a place or gone.
fn Skeleton.report_on(self, index: Size, place: Point?) -> List<Change> {
  proved require is_edit(@points, index, place)
  claim is_report(
    result,
    @points,
    edited(@points, index, place),
    if place is none { index } else { none },
  )

  var pairs = List<Pair>()
  if @points.get(index) is some(point) { pairs.append(@pairs_at(index, point)) }
  if place is some(point) { pairs.append(@pairs_at(index, point)) }

  // A pair can only change if the point matters to it at its old place or at its new one.
  prove covers_changes(pairs, @points, index, @points.get(index))
  prove covers_changes(pairs, @points, index, place)

  spec compared = pairs
  changes = changes_among(
    pairs,
    before: (a, b) => @table.get(a, b),
    after: (a, b) => @last_setting_after(index, place, a, b),
  )
  proof changes_are_the_report(@table, @points, index, place, compared, changes)
  changes
}

// The pairs whose links may depend on the point at an index being at a place, including its own.
fn Skeleton.pairs_at(self, index: Size, place: Point) -> List<Pair> {
  claim every pair in result { pair.0 < pair.1 }
  claim covers_changes(result, @points, index, place)

  others = candidates.around(@root, place, ignored: index)
  own = others.map(other => pair_of(index, other.index))
  nearby = affected.pairs(@root, place, ignored: index)
  proof pairs_cover_changes(@root, @points, index, place, others, own + nearby)
  own + nearby
}

fn Skeleton.last_setting_after(self, index: Size, place: Point?, a: Size, b: Size) -> Setting? {
  claim lasts_with(@points, index, place, a, b, result)

  from = try if a == index { place } else { @points.get(a) }
  to = try if b == index { place } else { @points.get(b) }
  first = blockers.first(@root, from, to, :any_in_circle, ignored: index)
  prove every setting: Setting {
    is_clear_without(@points, index, from, to, setting)
      == not blockers.clearance(first).is_below(Ratio.of(setting))
  } by {
    first_decides(@root, @points, index, from, to, first, setting)
  }

  // The grid doesn't have the point at its new place, where it may be the first to enter.
  if place is some(point)
      and lens.entry_width(from, to, point) is some(entry)
      and entry.is_below(blockers.clearance(first)) {
    return last_setting(Blocker { site: Site { index, point }, entry })
  }

  last_setting(first)
}

fn apply_changes(edit table: LinkTable, changes: [Change]) {
  proved require are_changes_in_order(changes)
  claim has_applied(table, old table, changes)

  for change in changes { table.set(change.a, change.b, change.after) }
}

// Hands a point's links to an index that has none. Its neighbors are all among the others.
fn renumber(edit table: LinkTable, others: [Site], from: Size, to: Size) {
  proved require can_renumber(table, others, from, to)
  claim every a: Size {
    every b: Size {
      table.get(a, b) == (old table).get(swapped(a, from, to), swapped(b, from, to))
    }
  }

  for at, other in others {
    invariant every a: Size {
      every b: Size {
        a == from or a == to or b == from or b == to or table.get(a, b) == (old table).get(a, b)
      }
    }

    invariant every b: Size {
      if b != from and any i in 0..at { others[i].index == b } {
        table.get(from, b) is none and table.get(to, b) == (old table).get(from, b)
      } else {
        table.get(from, b) == (old table).get(from, b) and table.get(to, b) is none
      }
    }

    table.set(to, other.index, table.get(from, other.index))
    table.set(from, other.index, none)
  }
}

// A `proved require` above names these terms, so they can't go in proofs/. See AGENTS.md.

spec fn is_edit(points: [Point], index: Size, place: Point?) -> Bool {
  index < points.size or (index == points.size and place is not none)
}

spec fn can_renumber(table: LinkTable, others: [Site], from: Size, to: Size) -> Bool {
  from != to
    and others.all_distinct(other => other.index)
    and (every other in others { other.index != to })
    and table.get(from, from) is none
    and (every b: Size { table.get(to, b) is none })
    and every b: Size {
      table.get(from, b) is none or any other in others { other.index == b }
    }
}
