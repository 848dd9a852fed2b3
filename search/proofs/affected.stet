// Lemmas that say why the search for affected pairs may skip what it does. One end of a pair is
// found because it isn't flanked. The other is among that end's candidates because it isn't shaded.

part of affected

proof fn end_is_found(root: Cell, origin: Point, ignored: Size, a: Site, b: Site, found: [Site]) {
  require every site in found { root.shows(site, ignored) }
  require every site: Site {
    if root.shows(site, ignored) { is_found_or_flanked(found, origin, site) }
  }

  claim if is_affected(root, origin, ignored, a, b) { found.has(a) }

  side: Side = if origin.cross(a.point, b.point) >= 0 { :left } else { :right }
  prove every setting: Setting {
    if only_blocks(root, origin, ignored, a.point, b.point, setting) {
      not is_flanked(found, origin, a.point, side)
    }
  } by {
    prove every site in found { not flanks(site.point, origin, a.point, side) } by {
      flanker_is_in_lens(origin, a.point, b.point, Ratio.of(setting), site.point, side)
    }
  }
}

proof fn other_end_is_candidate(
  root: Cell,
  origin: Point,
  ignored: Size,
  a: Site,
  b: Site,
  others: [Site],
) {
  require every site in others { root.shows(site, ignored) }
  require candidates.are_all_found_or_shaded(others, a.point, root, ignored)
  claim if is_affected(root, origin, ignored, a, b) {
    others.has(b) and can_block(origin, a.point, b.point)
  }

  prove every setting: Setting {
    if only_blocks(root, origin, ignored, a.point, b.point, setting) {
      can_block(origin, a.point, b.point)
        and every site in others { not candidates.shades(site.point, a.point, b.point) }
    }
  } by {
    lens.wider_lens_has_more(a.point, b.point, Ratio.of(gabriel), Ratio.of(setting))
    prove every site in others { not candidates.shades(site.point, a.point, b.point) } by {
      candidates.shade_means_blocked(site.point, a.point, b.point)
    }
  }
}

proof fn flanker_is_in_lens(
  origin: Point,
  a: Point,
  b: Point,
  width: Ratio,
  flanker: Point,
  side: Side,
) {
  require width.denominator <= width.numerator <= 2 * width.denominator
  require is_in_lens(a, b, width, origin), (side is :left) == (origin.cross(a, b) >= 0)
  claim if flanks(flanker, origin, a, side) { is_in_lens(a, b, width, flanker) }

  if flanks(flanker, origin, a, side) and flanker != origin {
    lens.lens_has_half_circle(a, b, width, origin, flanker)
  }
}
