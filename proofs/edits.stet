// Lemmas that turn what the searches find into facts about an edit's report.
//
// Every edit puts the point at an index at a place, or takes it away if the place is none. So the
// points before and after are both "the others, with that one somewhere".

part of neighbors

spec fn edited(points: [Point], index: Size, place: Point?) -> [Point] {
  if index >= points.size {
    return if place is some(point) { points + [point] } else { points }
  }

  if place is some(point) { points.with_item_at(index, point) } else { points.swap_removed(index) }
}

spec fn is_clear_with(
  points: [Point],
  index: Size,
  place: Point?,
  a: Size,
  b: Size,
  setting: Setting,
) -> Bool {
  from = (if a == index { place } else { points.get(a) }) else return false
  to = (if b == index { place } else { points.get(b) }) else return false
  is_clear_without(points, index, from, to, setting)
    and not (place is some(point) and is_inside(from, to, setting, point))
}

spec fn lasts_with(
  points: [Point],
  index: Size,
  place: Point?,
  a: Size,
  b: Size,
  last: Setting?,
) -> Bool {
  every setting: Setting {
    reaches(last, setting) == is_clear_with(points, index, place, a, b, setting)
  }
}

// Whether the pairs include all those that the point makes a difference to by being at a place.
spec fn covers_changes(pairs: [Pair], points: [Point], index: Size, place: Point?) -> Bool {
  every a: Size {
    every b: Size {
      if a < b and makes_difference(points, index, place, a, b) { pairs.has((a, b)) }
    }
  }
}

spec fn makes_difference(points: [Point], index: Size, place: Point?, a: Size, b: Size) -> Bool {
  opaque

  claim if place is none { not result }

  any setting: Setting {
    is_clear_with(points, index, place, a, b, setting)
      != is_clear_with(points, index, none, a, b, setting)
  }
}

spec fn has_applied(table: LinkTable, earlier: LinkTable, changes: [Change]) -> Bool {
  (every change in changes { table.get(change.a, change.b) == change.after }) and every a: Size {
    every b: Size {
      a > b or table.get(a, b) == earlier.get(a, b) or lists(changes, a, b)
    }
  }
}

proof fn pairs_cover_changes(
  root: Cell,
  points: [Point],
  index: Size,
  place: Point,
  others: [Site],
  pairs: [Pair],
) {
  require root.holds_exactly(points), candidates.are_all_found_or_shaded(others, place, root, index)
  require every other in others {
    root.shows(other, index) and pairs.has(pair_of(index, other.index))
  }

  require every a: Site {
    every b: Site {
      if a.index < b.index and affected.is_affected(root, place, index, a, b) {
        pairs.has((a.index, b.index))
      }
    }
  }

  claim covers_changes(pairs, points, index, place)

  prove every a: Size {
    every b: Size {
      every setting: Setting {
        if a < b
            and is_clear_with(points, index, place, a, b, setting)
              != is_clear_with(points, index, none, a, b, setting) {
          pairs.has((a, b))
        }
      }
    }
  } by {
    if a == index or b == index {
      other = if a == index { b } else { a }
      clear_site_is_candidate(root, points, index, place, others, other, setting)
    } else {
      prove affected.is_affected(
        root,
        place,
        index,
        Site { index: a, point: points[a] },
        Site { index: b, point: points[b] },
      )
    }
  }
}

proof fn clear_site_is_candidate(
  root: Cell,
  points: [Point],
  index: Size,
  place: Point,
  others: [Site],
  b: Size,
  setting: Setting,
) {
  require root.holds_exactly(points), candidates.are_all_found_or_shaded(others, place, root, index)
  require every other in others { root.shows(other, index) }
  require b < points.size, b != index, is_clear_without(points, index, place, points[b], setting)
  claim others.has(Site { index: b, point: points[b] })

  lens.wider_lens_has_more(place, points[b], Ratio.of(gabriel), Ratio.of(setting))
  prove every other in others { not is_inside(place, points[b], gabriel, other.point) }
}

proof fn neighbors_before(points: [Point], index: Size, a: Size, b: Size, setting: Setting) {
  require a != b
  claim are_neighbors(points, a, b, setting)
    == is_clear_with(points, index, points.get(index), a, b, setting)
}

proof fn neighbors_after(
  points: [Point],
  index: Size,
  place: Point?,
  a: Size,
  b: Size,
  setting: Setting,
) {
  require is_edit(points, index, place), a != b, fits_in_a_list(points.size)

  spec after = edited(points, index, place)
  claim end_as_neighbors(after, if place is none { index } else { none }, a, b, setting)
    == is_clear_with(points, index, place, a, b, setting)
}

proof fn changes_are_the_report(
  table: LinkTable,
  points: [Point],
  index: Size,
  place: Point?,
  pairs: [Pair],
  changes: [Change],
) {
  require is_true_table(table, points, none),
    is_edit(points, index, place),
    fits_in_a_list(points.size),
    are_changes_in_order(changes)
  require covers_changes(pairs, points, index, points.get(index)),
    covers_changes(pairs, points, index, place)
  require every change in changes {
    change.before != change.after
      and change.before == table.get(change.a, change.b)
      and lasts_with(points, index, place, change.a, change.b, change.after)
  }

  require every pair in pairs {
    lists(changes, pair.0, pair.1)
      or lasts_with(points, index, place, pair.0, pair.1, table.get(pair.0, pair.1))
  }

  claim is_report(
    changes,
    points,
    edited(points, index, place),
    if place is none { index } else { none },
  )

  after = edited(points, index, place)
  removed: Size? = if place is none { index } else { none }
  prove every change in changes {
    every setting: Setting {
      reaches(change.after, setting)
        == end_as_neighbors(after, removed, change.a, change.b, setting)
    }
  }

  prove every a: Size {
    every b: Size {
      every setting: Setting {
        if a < b
            and are_neighbors(points, a, b, setting)
              != end_as_neighbors(after, removed, a, b, setting) {
          lists(changes, a, b)
        }
      }
    }
  } by {
    neighbors_before(points, index, a, b, setting)
    neighbors_after(points, index, place, a, b, setting)

    // The other points are the same before and after, so it's this one that matters to the pair.
    prove makes_difference(points, index, place, a, b)
      or makes_difference(points, index, points.get(index), a, b)
    prove pairs.has((a, b))
  }
}

proof fn report_keeps_table_true(
  earlier: LinkTable,
  table: LinkTable,
  changes: [Change],
  before: [Point],
  after: [Point],
  removed: Size?,
) {
  require is_true_table(earlier, before, none),
    is_report(changes, before, after, removed),
    has_applied(table, earlier, changes)
  claim is_true_table(table, after, removed)

  prove every a: Size {
    every b: Size {
      every setting: Setting {
        reaches(table.get(a, b), setting) == end_as_neighbors(after, removed, a, b, setting)
      }
    }
  } by {
    (low, high) = (min(a, b), max(a, b))
    prove end_as_neighbors(after, removed, a, b, setting)
      == end_as_neighbors(after, removed, low, high, setting)
  }
}

proof fn last_point_can_be_renumbered(
  table: LinkTable,
  root: Cell,
  points: [Point],
  index: Size,
  others: [Site],
) {
  require index < points.size - 1, fits_in_a_list(points.size)
  require is_true_table(table, points.swap_removed(index), index)
  require every site: Site {
    root.holds(site)
      == (site.index != index and site.index < points.size and points[site.index] == site.point)
  }

  require grid.has_no_repeats(others), every other in others { root.holds(other) }
  require candidates.are_all_found_or_shaded(others, points[points.size - 1], root, none)
  claim can_renumber(table, others, points.size - 1, index)

  last = points.size - 1

  prove every b: Size {
    if table.get(last, b) is not none {
      any other in others { other.index == b }
    }
  } by {
    prove reaches(table.get(last, b), gabriel)
    neighbors_after(points, index, none, last, b, gabriel)
    prove every other in others { not is_inside(points[last], points[b], gabriel, other.point) }
    prove others.has(Site { index: b, point: points[b] })
  }
}
