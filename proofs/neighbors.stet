// Lemmas that turn what the searches find into facts about the caller's points and settings.

part of neighbors

// A pair is clear at just those settings that its first blocker isn't inside.
proof fn first_decides(
  root: Cell,
  points: [Point],
  a: Point,
  b: Point,
  first: Blocker?,
  setting: Setting,
) {
  require root.holds_exactly(points), blockers.settles(root, a, b, first)
  claim is_clear(points, a, b, setting) == not blockers.clearance(first).is_below(Ratio.of(setting))

  width = blockers.clearance(first)
  if width.is_below(Ratio.of(setting)) {
    prove first is some(blocker) and is_inside(a, b, setting, points[blocker.site.index])
  } else {
    fractions.stays_below(width, Ratio.of(gabriel), Ratio.of(setting))
    lens.wider_lens_has_more(a, b, Ratio.of(setting), width)
    prove every index, point in points { root.holds(Site { index, point }) }
  }
}

proof fn last_setting_is_exact(
  root: Cell,
  points: [Point],
  a: Point,
  b: Point,
  first: Blocker?,
  last: Setting?,
) {
  require root.holds_exactly(points), blockers.settles(root, a, b, first)
  require every setting: Setting {
    reaches(last, setting) == not blockers.clearance(first).is_below(Ratio.of(setting))
  }

  claim lasts_until(points, a, b, last)

  prove every setting: Setting { is_clear(points, a, b, setting) == reaches(last, setting) } by {
    first_decides(root, points, a, b, first, setting)
  }
}
