// Keeps time more finely than a double can, so that steps add up however short they are.

pub type Instant {
  // The first time that a double can show, at or after this instant.
  pub readonly reading: F64,
  early_by: F64,
}

pub fn Instant.new(time: F64) -> Instant { Instant { reading: time, early_by: 0.0 } }

pub fn Instant.after(self, duration: F64) -> Instant {
  beyond = duration - @early_by
  var reading = @reading + max(beyond, 0.0)
  if reading - @reading < beyond { reading = reading.nextafter(F64.infinity()) }
  Instant { reading, early_by: (reading - @reading) - beyond }
}

// Returns how long it is until `time`, or 0 if that has passed.
pub fn Instant.until(self, time: F64) -> F64 { max((time - @reading) + @early_by, 0.0) }

// Returns the reading for a clock that stops at this instant, and mustn't reach the next.
pub fn Instant.reading_before(self, next: Instant) -> F64 {
  min(@reading, next.reading.nextafter(0.0))
}
