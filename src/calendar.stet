// Whole calendar years, and how people write them.

// Years are counted without a break, so 0 is 1 BCE. The limits are over 90 standard deviations
// from any curve that a site can have, and are small enough that an F32 holds each year exactly.
pub const first_year = -1_000_000
pub const last_year = 1_000_000
pub type Year = i32 where first_year <= it <= last_year

// The share of the probability that's left out at each end of a reported range.
pub const tail_share = 0.025

// A range of years, or of numbers of years, that includes both of its ends.
pub data Interval { low: Int, high: Int }

pub fn parse_year(digits: Str, era: Str) -> Int? {
  number = try digits.parse_digits(10)
  if number == 0 { return none }
  match era {
    "BCE" | "BC" => 1 - number
    "CE" | "AD" => number
    else => none
  }
}

// The year as a historian numbers it, with a minus for BCE.
pub fn signed_year(year: Int) -> Int {
  if year > 0 { year } else { year - 1 }
}

pub fn year_text(year: Int) -> Text {
  "{signed_year(year).abs()} {if year > 0 { "CE" } else { "BCE" }}"
}

pub fn Interval.years_text(self) -> Text {
  if (@low > 0) == (@high > 0) { return "{signed_year(@low).abs()}-{year_text(@high)}" }
  "{year_text(@low)}-{year_text(@high)}"
}
