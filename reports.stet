// Builds an edit's report, and says what makes one right.

part of neighbors

// A pair whose last setting an edit changes. a is the lower index, and both are from before the
// edit, except that an added point has the index that it gets. none means no link at any setting.
pub data Change { a: Size, b: Size, before: Setting?, after: Setting? }

// Reports on those of the pairs whose last settings differ. They may come in any order, or twice.
fn changes_among(
  take pairs: List<Pair>,
  before: pure fn(Size, Size) -> Setting?,
  after: pure fn(Size, Size) -> Setting?,
) -> List<Change> {
  proved require every pair in pairs { pair.0 < pair.1 }
  claim are_changes_in_order(result)
  claim every change in result {
    (old pairs).has((change.a, change.b))
      and change.before != change.after
      and change.before == before(change.a, change.b)
      and change.after == after(change.a, change.b)
  }

  claim every pair in old pairs {
    before(pair.0, pair.1) == after(pair.0, pair.1) or lists(result, pair.0, pair.1)
  }

  pairs.sort()
  pairs.dedup()

  var changes = List<Change>()
  for at, (a, b) in pairs {
    invariant are_changes_in_order(changes)
    invariant every change in changes {
      (any i in 0..at { pairs[i] == (change.a, change.b) })
        and change.before != change.after
        and change.before == before(change.a, change.b)
        and change.after == after(change.a, change.b)
    }

    invariant every pair in pairs[..at] {
      before(pair.0, pair.1) == after(pair.0, pair.1) or lists(changes, pair.0, pair.1)
    }

    change = Change { a, b, before: before(a, b), after: after(a, b) }
    if change.before != change.after { changes.push(change) }
  }

  changes
}

// The claims above are written in these terms.

// Whether the changes are exactly the pairs whose last settings differ between two lists of points,
// in order. `removed` is the index that the last point took over, if one was removed.
pub spec fn is_report(changes: [Change], before: [Point], after: [Point], removed: Size?) -> Bool {
  opaque
  are_changes_in_order(changes)
    and (every change in changes { is_true_change(change, before, after, removed) })
    and every a: Size {
      every b: Size {
        every setting: Setting {
          if a < b
              and are_neighbors(before, a, b, setting)
                != end_as_neighbors(after, removed, a, b, setting) {
            lists(changes, a, b)
          }
        }
      }
    }
}

pub spec fn is_true_change(
  change: Change,
  before: [Point],
  after: [Point],
  removed: Size?,
) -> Bool {
  change.before != change.after and every setting: Setting {
    reaches(change.before, setting) == are_neighbors(before, change.a, change.b, setting)
      and reaches(change.after, setting)
        == end_as_neighbors(after, removed, change.a, change.b, setting)
  }
}

// Whether two points, named as they were before an edit, are neighbors after it. A removed point
// trades indexes with the last one, and so is left past the end.
pub spec fn end_as_neighbors(
  after: [Point],
  removed: Size?,
  a: Size,
  b: Size,
  setting: Setting,
) -> Bool {
  index = removed else return are_neighbors(after, a, b, setting)
  last = Size.of(after.size) else return false
  are_neighbors(after, swapped(a, last, index), swapped(b, last, index), setting)
}

spec fn swapped(index: Size, one: Size, other: Size) -> Size {
  if index == one { other } else if index == other { one } else { index }
}

spec fn lists(changes: [Change], a: Size, b: Size) -> Bool {
  any change in changes { change.a == a and change.b == b }
}

spec fn are_changes_in_order(changes: [Change]) -> Bool {
  every j in 0..changes.size {
    changes[j].a < changes[j].b
      and every i in 0..j { (changes[i].a, changes[i].b) < (changes[j].a, changes[j].b) }
  }
}
