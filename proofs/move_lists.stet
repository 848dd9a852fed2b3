// Lemmas and terms for the report of a list of moves. A pair's original is the last setting that it
// had before the list's first move.

part of neighbors

// Whether the originals have gained just the changes' pairs, and the earlier ones are as they were.
spec fn has_kept(
  originals: Map<Pair, Setting?>,
  earlier: Map<Pair, Setting?>,
  changes: [Change],
) -> Bool {
  (every change in changes { originals.has((change.a, change.b)) })
    and (every pair, _ in earlier { originals.has(pair) })
    and every pair, last in originals {
      if earlier.has(pair) {
        last == earlier[pair]
      } else {
        any change in changes { (change.a, change.b) == pair and change.before == last }
      }
    }
}

// A pair that has no original hasn't changed, so the table still has it.
spec fn original(originals: Map<Pair, Setting?>, table: LinkTable, a: Size, b: Size) -> Setting? {
  if originals.has((a, b)) { originals[(a, b)] } else { table.get(a, b) }
}

// Whether every pair's original is its last setting among the points that a list of moves began
// with.
spec fn remembers(originals: Map<Pair, Setting?>, table: LinkTable, start: [Point]) -> Bool {
  (every pair, _ in originals { pair.0 < pair.1 }) and every a: Size {
    every b: Size {
      every setting: Setting {
        if a < b {
          reaches(original(originals, table, a, b), setting) == are_neighbors(start, a, b, setting)
        }
      }
    }
  }
}

spec fn are_differences(
  changes: [Change],
  originals: Map<Pair, Setting?>,
  table: LinkTable,
) -> Bool {
  (every change in changes {
    originals.has((change.a, change.b))
      and change.before == originals[(change.a, change.b)]
      and change.after == table.get(change.a, change.b)
      and change.before != change.after
  })
    and every pair, last in originals {
      last == table.get(pair.0, pair.1) or lists(changes, pair.0, pair.1)
    }
}

proof fn originals_outlast_a_move(
  earlier: Map<Pair, Setting?>,
  originals: Map<Pair, Setting?>,
  before: Skeleton,
  after: Skeleton,
  changes: [Change],
  start: [Point],
) {
  require remembers(earlier, before.table, start), has_kept(originals, earlier, changes)
  require is_report(changes, before.points, after.points, none)
  claim remembers(originals, after.table, start)
}

proof fn differences_are_the_report(
  originals: Map<Pair, Setting?>,
  table: LinkTable,
  changes: [Change],
  start: [Point],
  end: [Point],
) {
  require remembers(originals, table, start), is_true_table(table, end, none)
  require are_changes_in_order(changes), are_differences(changes, originals, table)
  claim is_report(changes, start, end, none)
}

spec fn has_every_link(pairs: [Pair], table: LinkTable) -> Bool {
  every a: Size {
    every b: Size {
      if a < b and table.get(a, b) is not none { pairs.has((a, b)) }
    }
  }
}
