// Doubles are 1 apart from here on.
const late = 4503599627370496.0

test "steps that are too short for a double to show still add up" {
  var instant = Instant(late)
  for eighths in 1..=20 {
    instant = instant.after(0.125)
    expect instant.reading == late + F64(eighths.ceil_div(8))
    expect instant.until(late + 3.0) == 3.0 - F64(eighths) / 8.0 and instant.until(late) == 0.0
  }
}

test "a step that's too short to add up doesn't turn the reading back" {
  expect Instant(late).after(1e-30).after(1e-30).reading == late + 1.0
}

test "a clock that stops doesn't reach the next step's end" {
  stop = Instant(late).after(0.25)
  expect stop.reading_before(stop.after(1.0)) == late + 1.0
  expect stop.reading_before(stop.after(0.75)) == late
}
