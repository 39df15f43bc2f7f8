// People give lengths in meters. The program keeps them in whole millimeters, so that two sheets
// can agree exactly about a position.

// Ten thousand kilometers, which is more than any tunnel and keeps products of lengths in range.
pub const longest = 10_000_000_000

pub type Millimeters = Int where -longest <= it <= longest

// A length or a chainage as it's given. Several of them still add up to a Millimeters.
pub type Meters = F64 where -1e6 <= it <= 1e6, "has to be within a million meters of 0"

pub fn nearest(millimeters: F64) -> Millimeters {
  millimeters.round().to_int(-longest, longest) else panic("a length is checked as it's read")
}

pub fn from_meters(meters: Meters) -> Millimeters { nearest(meters * 1000.0) }

// Writes a length in meters, with only the decimals that it needs.
pub fn in_meters(length: Millimeters) -> Text { (F64(length) / 1000.0).without_exponent() }

expect from_meters(1234.5678) == 1_234_568
expect [1_200_000, 1_234_560, -1, 0].map(in_meters) == ["1200", "1234.56", "-0.001", "0"]
