// Measurements are exact decimals, so a reading that equals a limit is never taken to be over it.

pub type Feet = Decimal(3)
pub type Inches = Decimal(4)
pub type Mph = Int where it >= 0

// These ranges are far beyond any railroad's. They keep the arithmetic from overflowing, and catch
// a file that is in millimeters, or that writes -9999 for "no data".
pub type Distance = Feet where -1_000_000_000 <= it <= 1_000_000_000
pub type Length = Feet where 0 < it <= 1_000_000_000, "must be above 0 and at most a billion feet"
pub type Gauge = Inches where 0 < it <= 100, "must be above 0 and at most 100 inches"
pub type Cant = Inches where -100 <= it <= 100

// A stretch of track, by distance traveled. It includes both of its ends.
pub data Span { from: Distance, to: Distance } where from <= to

pub fn Span.length(self) -> Feet { @to - @from }
pub spec fn Span.covers(self, at: Feet) -> Bool { @from <= at <= @to }

// Whether they share no more than an end, which is a reading in the case of an unmeasured stretch.
pub spec fn Span.is_clear_of(self, other: Span) -> Bool { @to <= other.from or other.to <= @from }

pub fn feet_text(feet: Feet) -> Text { feet.text().without_trailing_zeros() }
pub fn inches_text(inches: Inches) -> Text { inches.text().without_trailing_zeros() }

expect feet_text(120) == "120" and feet_text(-0.25) == "-0.25"
expect inches_text(0) == "0" and inches_text(1.0625) == "1.0625"
