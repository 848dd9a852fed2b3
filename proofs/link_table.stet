// The lemma that says what `get` returns after a `set`.

part of link_table

spec fn is_updated(blocks: [Block], earlier: [Block], pair: Pair, last: Setting?) -> Bool {
  every link: Link {
    holds(blocks, link)
      == if (link.a, link.b) == pair { last == link.last_setting } else { holds(earlier, link) }
  }
}

proof fn same_links_give_same_answer(
  table: LinkTable,
  earlier: LinkTable,
  pair: Pair,
  last: Setting?,
  other: Pair,
) {
  require is_updated(table.blocks, earlier.blocks, pair, last)
  claim table.look_up(other) == if other == pair { last } else { earlier.look_up(other) }

  if other == pair and last is some(last_setting) {
    prove holds(table.blocks, Link { a: pair.0, b: pair.1, last_setting })
  }
}
