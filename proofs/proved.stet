// Lemmas for the laws, which show that there's only one right answer of each kind.

part of proved

proof fn only_one_enters_first(points: [Point], a: Point, b: Point, one: Size, other: Size) {
  require is_first_to_enter(points, a, b, one)
  claim if is_first_to_enter(points, a, b, other) { one == other }
  claim if is_first_to_enter(points, b, a, other) { one == other }
}

proof fn change_is_listed(
  changes: [Change],
  change: Change,
  before: [Point],
  after: [Point],
  removed: Size?,
) {
  require is_report(changes, before, after, removed)
  require change.a < change.b, is_true_change(change, before, after, removed)
  claim changes.has(change)

  reported_pair_really_changed(change, before, after, removed)
  prove every other in changes {
    if other.a == change.a and other.b == change.b { other == change }
  } by {
    same_reach_is_same_setting(change.before, other.before)
    same_reach_is_same_setting(change.after, other.after)
  }
}

proof fn link_is_listed(points: [Point], setting: Setting, links: [Link], link: Link) {
  require is_graph(points, setting, links), every other in links { is_true_link(points, other) }
  require is_true_link(points, link), is_clear(points, points[link.a], points[link.b], setting)
  claim links.has(link)

  prove every other in links {
    if other.a == link.a and other.b == link.b { other == link }
  } by {
    only_one_last_setting(
      points,
      points[link.a],
      points[link.b],
      link.last_setting,
      other.last_setting,
    )
  }
}

proof fn rising_lists_agree(one: [Size], other: [Size]) {
  require is_rising(one), is_rising(other), every index: Size { one.has(index) == other.has(index) }
  claim one == other

  // There's only one way to put the same indexes in rising order.
  same_members_sorted(one, other, (x, y) => x < y)
}

proof fn only_one_last_setting(
  points: [Point],
  a: Point,
  b: Point,
  one: Setting?,
  other: Setting?,
) {
  require lasts_until(points, a, b, one), lasts_until(points, a, b, other)
  claim one == other

  same_reach_is_same_setting(one, other)
}

proof fn same_reach_is_same_setting(one: Setting?, other: Setting?) {
  claim one == other or any setting: Setting { reaches(one, setting) != reaches(other, setting) }

  // Each reaches itself, so if they reach the same settings, neither is wider than the other.
  prove if one is some(last) { reaches(one, last) }
  prove if other is some(last) { reaches(other, last) }

  if one is some(x) and other is some(y) { settings_compare_by_value(x, y) }
}
