// What's kept of a page besides its pixels. None of it affects them.

pub type Term = u32 where it > 0

// It's kept as it was written, and may not be in lowest terms.
pub data Fraction { numerator: Term, denominator: Term }

// The numbers are TIFF's.
pub table Unit | number: u8 | word: Str {
  relative     | 1          | "none"
  inch         | 2          | "inch"
  centimeter   | 3          | "cm"
}

pub fn Unit.numbered(number: Int) -> Unit? { Unit.all.first_where(unit => unit.number == number) }

// The number of pixels in a unit, each way.
pub data Resolution { across: Fraction, down: Fraction, unit: Unit }

// Orientations are numbered as in TIFF, where 1 is upright. The defaults are a PBM's.
pub data Tags { orientation: u16 = 1, resolution: Resolution? = none }

// Returns none if any of the terms is zero.
pub fn fraction(numerator: u32, denominator: u32) -> Fraction? {
  Fraction { numerator: try Term.of(numerator), denominator: try Term.of(denominator) }
}

// Returns it as `ruled info` shows it, as in "11811/100 118 cm".
pub fn Resolution.listed(self) -> Text { "{@across.listed()} {@down.listed()} {@unit.word}" }

fn Fraction.listed(self) -> Text {
  common = Int(@numerator).gcd(@denominator)
  (above, below) = (@numerator / common, @denominator / common)
  if below == 1 { "{above}" } else { "{above}/{below}" }
}

expect fraction(600, 2)?.listed() == "300"
expect fraction(23_622, 200)?.listed() == "11811/100"
expect fraction(1, 4_294_967_295)?.listed() == "1/4294967295"
