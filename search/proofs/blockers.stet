// The lemma that ties the search's ranking of blockers to the lens.

part of blockers

// What it means for a site not to beat a blocker, in terms of the lens alone.
pub proof fn unbeaten_enters_first(a: Point, b: Point, blocker: Blocker, site: Site) {
  require blocker.blocks(a, b), not beats(a, b, site, blocker)
  claim not enters_before(a, b, site.point, blocker.site.point)
  claim if site.index < blocker.site.index { enters_before(a, b, blocker.site.point, site.point) }

  entry = entry_width(a, b, site.point) else Ratio.of(relative_neighborhood)
  prove not is_in_lens(a, b, entry, site.point)
}
