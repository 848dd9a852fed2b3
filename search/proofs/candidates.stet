// The lemma that says why the search for candidates may skip what it does.

part of candidates

pub proof fn shade_means_blocked(caster: Point, origin: Point, point: Point) {
  claim shades(caster, origin, point) == is_in_lens(origin, point, Ratio.of(gabriel), caster)
}
