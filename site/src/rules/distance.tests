type Whole = Int where 0 <= it < 1_000_000
type Places = Int where 0 <= it <= 6

// The digits of `whole` and then `places` more, as a number and as they'd be typed.
fn typed_number(whole: Whole, more: u32, places: Places) -> (Int, Text) {
  decimals = Int(more) % 10.pow(places)
  text = if places == 0 { "{whole}" } else { "{whole}.{decimals.zero_pad(places)}" }
  (whole * 10.pow(places) + decimals, text)
}

// A mile is 160,934.4 cm.
table tenths_of_a_cm(unit: Unit) -> Int {
  :meters     => 1000
  :kilometers => 1_000_000
  :miles      => 1_609_344
}

test "a typed distance is read as the least whole centimeter that isn't short" (
  whole: Whole,
  more: u32,
  places: Places,
  unit: Unit,
) {
  (digits, text) = typed_number(whole, more, places)
  cm = read_cm(text, unit) else panic("{text} was refused")
  step = 10 * 10.pow(places)
  expect (cm - 1) * step < digits * tenths_of_a_cm(unit) <= cm * step
}

test "a reading is taken exactly, or not at all" (whole: Whole, more: u32, places: Places) {
  (digits, text) = typed_number(whole, more, places)
  match read_measured_cm(text) {
    some(cm) => expect cm * 10.pow(places) == digits * 100
    none => expect digits * 100 % 10.pow(places) != 0
  }
}

test "a length is shown to the centimeter" (meters: Whole, more: u32) {
  (cm, text) = typed_number(meters, more, 2)
  expect exact(cm).replace(",", "") == "{text} m"
}
