// Lemmas about fractions in lowest terms.

part of fractions

proof fn dividing_by_gcd_gives_lowest_terms(numerator: Positive, denominator: Positive) {
  spec divisor = numerator.gcd(denominator)
  claim are_coprime(numerator / divisor, denominator / divisor)

  prove every factor: Int {
    if factor > 1 {
      not (numerator / divisor % factor == 0 and denominator / divisor % factor == 0)
    }
  } by {
    // A common factor that was left would make a greater common divisor.
    if factor > 1 and numerator / divisor % factor == 0 and denominator / divisor % factor == 0 {
      product_divides(numerator, divisor, factor)
      product_divides(denominator, divisor, factor)
      prove divisor % (divisor * factor) == 0
    }
  }
}

proof fn product_divides(whole: Int, first: Int, second: Int) {
  require whole > 0, first > 0, second > 0, whole % first == 0, whole / first % second == 0
  claim 0 < first * second <= whole and whole % (first * second) == 0
}

// Euclid's algorithm takes a/b and c/d down to 1/1 by the same steps.
pub proof fn lowest_terms_are_unique(a: Positive, b: Positive, c: Positive, d: Positive) {
  require are_coprime(a, b), are_coprime(c, d), a * d == c * b
  claim a == c and b == d
  decreases a + b

  if a > b {
    lowest_terms_are_unique(a - b, b, c - d, d)
  } else if a < b {
    lowest_terms_are_unique(b - a, a, d - c, c)
  }
}
