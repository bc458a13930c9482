// Tells a body that's really leaving from one that's only unbound for a moment, as a comet is while
// it swings past a planet.

// The nearest that the body has been to what it's leaving, since it came loose.
pub type Getaway { nearest: F64 }

pub fn Getaway.new() -> Getaway { Getaway { nearest: F64.infinity() } }

// Notes how far away a loose body is, and says whether it has got clear by doubling its distance.
pub fn Getaway.is_clear_at(edit self, distance: F64) -> Bool {
  @nearest = min(@nearest, distance)
  distance > 2.0 * @nearest
}
