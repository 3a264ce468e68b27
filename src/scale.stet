// How the tags that have been found line up a cloth's finished scale with its woven one.
import ./geometry { Shrinkage }
import ./units { Position }

// One line across the cloth, on both scales.
pub data Pin { finished_mm: Position, woven_mm: Position }

// Whether this comes first on both scales, and the cloth from here to `next` hasn't grown.
pub fn Pin.leads_to(self, next: Pin) -> Bool {
  0 < next.finished_mm - @finished_mm <= next.woven_mm - @woven_mm
}

pub fn Pin.fits_with(self, other: Pin) -> Bool { @leads_to(other) or other.leads_to(self) }

// Whether this is on the cloth, and no farther from either end than it was woven.
pub fn Pin.fits_in(self, whole: Shrinkage) -> Bool {
  @finished_mm <= @woven_mm and 0 <= whole.finished_mm - @finished_mm <= whole.woven_mm - @woven_mm
}
