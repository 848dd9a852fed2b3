// Adds, moves and removes points, and reports which links that changes.

part of neighbors

// A pair whose last setting an edit changes. a is the lower index, and both are from before the
// edit, except that an added point has the index that it gets. none means no link at any setting.
pub data Change { a: Size, b: Size, before: Setting?, after: Setting? }

// index is the new point's.
pub data Addition { index: Size, changes: List<Change> }

// renumbered is the old index of the point that takes over the removed one's, if any does.
pub data Removal { renumbered: Size?, changes: List<Change> }

// Adds a point, which gets the next index.
pub fn Skeleton.add(edit self, point: Point) -> ignorable Addition {
  addition = @try_add(point)
  record(edit @table, addition.changes)
  @root = @root.including(Site { index: addition.index, point })
  @points.push(point)
  addition
}

// Moves a point, which keeps its index.
pub fn Skeleton.move(edit self, index: Int, point: Point) -> ignorable List<Change>
    fails NoSuchPoint {
  site = @site(index)
  changes = @try_move(index, point)
  record(edit @table, changes)
  @root = @root.excluding(site).including(Site { index, point })
  @points[index] = point
  changes
}

// Removes a point. The last point takes over its index, unless it was itself the last.
pub fn Skeleton.remove(edit self, index: Int) -> ignorable Removal fails NoSuchPoint {
  site = @site(index)
  removal = @try_remove(index)
  record(edit @table, removal.changes)
  @root = @root.excluding(site)
  if removal.renumbered is some(last) {
    point = @points[last]
    renumber(edit @table, candidates.around(@root, point), last, index)
    @root = @root.excluding(Site { index: last, point }).including(Site { index, point })
  }

  @points.swap_remove(index)
  removal
}

// What `add` would report.
pub fn Skeleton.try_add(self, point: Point) -> Addition {
  Addition { index: @points.size, changes: @changes(@points.size, point) }
}

// What `move` would report.
pub fn Skeleton.try_move(self, index: Int, point: Point) -> List<Change> fails NoSuchPoint {
  @changes(@site(index).index, point)
}

// What `remove` would report.
pub fn Skeleton.try_remove(self, index: Int) -> Removal fails NoSuchPoint {
  changes = @changes(@site(index).index, none)
  last = @points.size - 1
  Removal { renumbered: if index < last { last } else { none }, changes }
}

// What would change if the point at an index, which may be the next one, were at a place or gone.
fn Skeleton.changes(self, index: Size, place: Point?) -> List<Change> {
  var pairs = List<(Size, Size)>()
  if @points.get(index) is some(point) { pairs.append(pairs_at(@root, index, point)) }
  if place is some(point) { pairs.append(pairs_at(@root, index, point)) }
  pairs.sort()
  pairs.dedup()

  var changes = List<Change>()
  for (a, b) in pairs {
    before = @table.get(a, b)
    after = @last_setting_after(index, place, a, b)
    if before != after { changes.push(Change { a, b, before, after }) }
  }

  changes
}

// The pairs whose links may depend on the point at an index being at a place, including its own.
fn pairs_at(root: Cell, index: Size, place: Point) -> List<(Size, Size)> {
  others = candidates.around(root, place, ignored: index)
  others.map(other => (min(index, other.index), max(index, other.index)))
    + affected.pairs(root, place, ignored: index)
}

fn Skeleton.last_setting_after(self, index: Size, place: Point?, a: Size, b: Size) -> Setting? {
  from = try if a == index { place } else { @points.get(a) }
  to = try if b == index { place } else { @points.get(b) }
  first = blockers.first(@root, from, to, :any_in_circle, ignored: index)

  // The grid doesn't have the point at its new place, where it may be the first to enter.
  if place is some(point)
      and lens.entry_width(from, to, point) is some(entry)
      and entry.is_below(blockers.clearance(first)) {
    return last_setting(Blocker { site: Site { index, point }, entry })
  }

  last_setting(first)
}

fn record(edit table: LinkTable, changes: [Change]) {
  for change in changes { table.set(change.a, change.b, change.after) }
}

// Hands a point's links to an index that has none. Its neighbors are all among the others.
fn renumber(edit table: LinkTable, others: [Site], from: Size, to: Size) {
  for other in others {
    table.set(to, other.index, table.get(from, other.index))
    table.set(from, other.index, none)
  }
}
