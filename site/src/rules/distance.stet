// Distances as people type and read them. Everywhere else they're whole centimeters.
import json { Json }

pub table Unit | label: Str | mm: Int {
  kilometers   | "km"       | 1_000_000
  miles        | "miles"    | 1_609_344
  meters       | "m"        | 1_000
}

pub Unit is Json

// A number that's been typed, in millionths. The limit keeps it from overflowing in any unit.
type Millionths = Int where 0 <= it < 1_000_000_000_000

// Takes digits with an optional decimal point. A comma is refused, since "5,000" could be five.
fn read_number(text: Str) -> Millionths? {
  (whole, after_point) = text.trim().cut('.')
  decimals = after_point else ""
  if decimals.size > 6 or whole.size + decimals.size == 0 { return none }
  Millionths.of(try "{whole}{decimals}{"0".repeat(6 - decimals.size)}".parse_digits(10))
}

// Rounds up, so that a course for a distance in miles can't be short by part of a centimeter.
fn to_cm(amount: Millionths, unit: Unit) -> Int {
  claim (result - 1) * 10_000_000 < amount * unit.mm <= result * 10_000_000

  (amount * unit.mm).ceil_div(10_000_000)
}

pub fn read_cm(text: Str, unit: Unit) -> Int? { to_cm(try read_number(text), unit) }

// A measurement is never rounded, since rounding it up could certify a short course.
pub fn read_measured_cm(meters: Str) -> Int? {
  amount = try read_number(meters)
  if amount % 10_000 == 0 { amount / 10_000 } else { none }
}

// Such as "5,000.02 m".
pub fn exact(cm: Int) -> Text { "{(cm / 100).with_commas()}.{(cm % 100).zero_pad(2)} m" }

expect read_cm("5", :kilometers) == 5000_00
expect read_cm(" 21.0975 ", :kilometers) == 21_097_50
expect read_cm(".5", :kilometers) == 500_00
expect read_cm("1", :miles) == 1609_35
expect read_cm("5", :miles) == 8046_72
expect read_cm("800.001", :meters) == 800_01

expect read_cm(each("", ".", "-5", "5,000", "1e3", "5 km", "1.2.3", "1.0000001", "1000000"), :miles)
  is none

expect read_measured_cm("301.4") == 301_40
expect read_measured_cm("301.405") is none
expect exact(5000_02) == "5,000.02 m"
expect exact(7) == "0.07 m"
