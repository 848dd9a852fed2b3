// Exact fractions that say how wide a link's empty region is.

part proofs/fractions

pub type Positive = Int where it > 0

// Any positive fraction. It needn't be in lowest terms.
pub data Ratio { numerator: Positive, denominator: Positive }

pub fn Ratio.is_below(self, other: Ratio) -> Bool {
  i128(@numerator) * other.denominator < i128(other.numerator) * @denominator
}

// A fraction from 1 to 2. It's kept in lowest terms, so that == compares its value.
pub type Setting { pub readonly numerator: Int, pub readonly denominator: Int }
  where is_supported(numerator, denominator)
  claim are_coprime(@numerator, @denominator)

pub data SettingOutOfRange { numerator: Int, denominator: Int }

pub const gabriel = Setting { numerator: 1, denominator: 1 }
pub const relative_neighborhood = Setting { numerator: 2, denominator: 1 }

Setting is Equal

Setting is Shown {
  fn text(self) -> Text {
    if @denominator == 1 { "{@numerator}" } else { "{@numerator}/{@denominator}" }
  }
}

SettingOutOfRange is Shown {
  fn text(self) -> LogLine {
    if @denominator <= 0 {
      "the setting {@numerator}/{@denominator} needs a positive denominator"
    } else {
      "the setting {@numerator}/{@denominator} isn't between 1 and 2"
    }
  }
}

fn is_supported(numerator: Int, denominator: Int) -> Bool {
  0 < denominator <= numerator and numerator - denominator <= denominator
}

// Makes the setting numerator/denominator, which has to be from 1 to 2, with both positive.
pub fn Setting.new(numerator: Int, denominator: Int) -> Setting fails SettingOutOfRange {
  claim terminates
  claim never panics
  claim succeeds == (0 < denominator <= numerator <= 2 * denominator)
  claim if succeeds {
    result.numerator * denominator == numerator * result.denominator
  }

  if not is_supported(numerator, denominator) { fail SettingOutOfRange { numerator, denominator } }

  Ratio { numerator, denominator }.setting()
}

pub fn Ratio.setting(self) -> Setting {
  require is_supported(@numerator, @denominator)
  claim result.numerator * @denominator == @numerator * result.denominator
  claim every other: Ratio { Ratio.of(result).is_below(other) == @is_below(other) }

  proof dividing_by_gcd_gives_lowest_terms(@numerator, @denominator)
  divisor = @numerator.gcd(@denominator)
  Setting { numerator: @numerator / divisor, denominator: @denominator / divisor }
}

pub fn Ratio.of(setting: Setting) -> Ratio {
  Ratio { numerator: setting.numerator, denominator: setting.denominator }
}

pub fn Setting.is_wider_than(self, other: Setting) -> Bool {
  claim result == (@numerator * other.denominator > other.numerator * @denominator)

  Ratio.of(other).is_below(Ratio.of(self))
}

// The setting as a float, for display. Two settings that differ may give the same float.
pub fn Setting.approximate(self) -> F64 { F64(@numerator) / F64(@denominator) }

spec fn are_coprime(a: Int, b: Int) -> Bool {
  every factor: Int {
    if factor > 1 { not (a % factor == 0 and b % factor == 0) }
  }
}
