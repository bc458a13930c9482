// Measures how far a body has gone around its parent.

import math { tau }
import ./gravity { Vector }

pub type Circuit {
  // Where the body was last seen, from its parent.
  offset: Vector,
  // The sum of its turns, each as an axis times an angle. So going back and forth adds up to
  // nothing.
  turned: Vector,
}

pub fn Circuit.start(offset: Vector) -> Circuit {
  claim result.fraction() == 0.0 and not result.is_complete()

  Circuit { offset, turned: Vector.zero() }
}

// Returns the circuit after the body has gone on to `offset`, by less than half a turn. One that's
// complete stays so.
pub fn Circuit.continued(self, offset: Vector) -> Circuit {
  if @is_complete() { return self }

  axis = @offset.cross(offset)
  angle = axis.length().atan2(@offset.dot(offset))
  Circuit { offset, turned: @turned + axis.normalize_or_zero().scale(angle) }
}

pub fn Circuit.is_complete(self) -> Bool { @turned.length() >= tau }

// Returns how much of the circuit is done, from 0 to 1.
pub fn Circuit.fraction(self) -> F64 { min(@turned.length() / tau, 1.0) }
