// Lemmas that turn what the searches find into facts about the caller's points and settings.

part of neighbors

spec fn is_clear_without(
  points: [Point],
  ignored: Size?,
  a: Point,
  b: Point,
  setting: Setting,
) -> Bool {
  every at, point in points { at == ignored or not is_inside(a, b, setting, point) }
}

// A pair is clear at just those settings that its first blocker isn't inside.
proof fn first_decides(
  root: Cell,
  points: [Point],
  ignored: Size?,
  a: Point,
  b: Point,
  first: Blocker?,
  setting: Setting,
) {
  require root.holds_exactly(points), blockers.settles(root, a, b, ignored, first)
  claim is_clear_without(points, ignored, a, b, setting)
    == not blockers.clearance(first).is_below(Ratio.of(setting))

  if not blockers.clearance(first).is_below(Ratio.of(setting)) {
    prove every index, point in points {
      index == ignored or root.shows(Site { index, point }, ignored)
    }
  }
}

proof fn last_setting_is_exact(
  root: Cell,
  points: [Point],
  a: Point,
  b: Point,
  first: Blocker?,
  last: Setting?,
) {
  require root.holds_exactly(points), blockers.settles(root, a, b, none, first)
  require every setting: Setting {
    reaches(last, setting) == not blockers.clearance(first).is_below(Ratio.of(setting))
  }

  claim lasts_until(points, a, b, last)

  prove every setting: Setting { is_clear(points, a, b, setting) == reaches(last, setting) } by {
    first_decides(root, points, none, a, b, first, setting)
  }
}

proof fn first_enters_first(root: Cell, points: [Point], a: Point, b: Point, first: Blocker) {
  require root.holds_exactly(points), root.holds(first.site), first.blocks(a, b)
  require blockers.is_first(root, a, b, none, first)
  claim is_first_to_enter(points, a, b, first.site.index)

  prove every index, point in points {
    not lens.enters_before(a, b, point, first.site.point)
      and (index >= first.site.index or lens.enters_before(a, b, first.site.point, point))
  } by {
    blockers.unbeaten_enters_first(a, b, first, Site { index, point })
  }
}

proof fn narrower_is_clear(points: [Point], a: Point, b: Point, narrow: Setting, wide: Setting) {
  require not narrow.is_wider_than(wide)
  claim if is_clear(points, a, b, wide) { is_clear(points, a, b, narrow) }

  lens.wider_lens_has_more(a, b, Ratio.of(narrow), Ratio.of(wide))
}

// A link names its lower end first, but the region is the same from either end.
proof fn links_join_neighbors(points: [Point], setting: Setting, links: [Link]) {
  require every link in links { link.a < link.b < points.size }
  require is_graph(points, setting, links)
  claim every a: Size {
    every b: Size { joins(links, a, b) == are_neighbors(points, a, b, setting) }
  }
}

proof fn true_links_make_true_table(table: LinkTable, points: [Point], batches: [List<Link>]) {
  require fits_in_a_list(points.size)
  require has_only_true_links(table, points), batches.size > points.size / points_per_batch
  require every batch in batches {
    every link in batch { table.get(link.a, link.b) is not none }
  }

  require every a, _ in points { has_links_from(points, batches[a / points_per_batch], a) }
  claim is_true_table(table, points, none)

  prove every a: Size {
    every b: Size {
      every setting: Setting {
        reaches(table.get(a, b), setting) == are_neighbors(points, a, b, setting)
      }
    }
  } by {
    (low, high) = (min(a, b), max(a, b))
    if are_neighbors(points, low, high, setting) {
      narrower_is_clear(points, points[low], points[high], gabriel, setting)
    }
  }
}

proof fn neighbors_are_candidates(root: Cell, points: [Point], site: Site, found: [Site]) {
  require root.holds_exactly(points), root.holds(site)
  require every other in found { root.holds(other) }
  require candidates.are_all_found_or_shaded(found, site.point, root, none)
  claim every b: Size {
    every setting: Setting {
      if are_neighbors(points, site.index, b, setting) {
        found.has(Site { index: b, point: points[b] })
      }
    }
  } by {
    narrower_is_clear(points, site.point, points[b], gabriel, setting)
    prove root.holds(Site { index: b, point: points[b] })
  }
}
