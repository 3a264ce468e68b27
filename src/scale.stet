// How the tags that have been found line up a cloth's finished scale with its woven one.
import ./geometry { Shrinkage }
import ./units { Position }

// One line across the cloth, on both scales.
pub data Pin { finished_mm: Position, woven_mm: Position }

// Whether this comes first on both scales, and the cloth from here to `next` hasn't grown.
pub fn Pin.leads_to(self, next: Pin) -> Bool {
  0 < next.finished_mm - @finished_mm <= next.woven_mm - @woven_mm
}

pub fn Pin.fits_with(self, other: Pin) -> Bool { @leads_to(other) or other.leads_to(self) }

// Whether this is on the cloth, and no farther from either end than it was woven.
pub fn Pin.fits_in(self, whole: Shrinkage) -> Bool {
  @finished_mm <= @woven_mm and 0 <= whole.finished_mm - @finished_mm <= whole.woven_mm - @woven_mm
}

// Takes a position between two pins to the woven scale, in proportion and rounded down.
fn Pin.toward(self, next: Pin, at: Position) -> Position {
  require @leads_to(next), @finished_mm <= at <= next.finished_mm

  @woven_mm + @shrinkage_to(next).as_woven(at - @finished_mm)
}

fn Pin.shrinkage_to(self, next: Pin) -> Shrinkage {
  require @leads_to(next)

  Shrinkage { woven_mm: next.woven_mm - @woven_mm, finished_mm: next.finished_mm - @finished_mm }
}

// A finished cloth's lengths, and its found tags in the order that they were woven.
pub type Scale { pub readonly whole: Shrinkage, pub readonly tags: List<Pin> }

pub fn Scale.new(whole: Shrinkage, take tags: List<Pin>) -> Scale {
  require tags.all(tag => tag.fits_in(whole))
  require every i in 1..tags.size { tags[i - 1].leads_to(tags[i]) }

  Scale { whole, tags }
}

// Where the finished cloth starts, as woven. The cloth outside the tags is taken to have shrunk as
// it did between the nearest two.
pub fn Scale.kept_from(self) -> Position {
  first = @tags.first() else return 0
  rate = if @tags.size == 1 { @whole } else { first.shrinkage_to(@tags[1]) }
  max(first.woven_mm - first.finished_mm * rate.woven_mm / rate.finished_mm, 0)
}

// Where the finished cloth ends, as woven.
pub fn Scale.kept_to(self) -> Position {
  last = @tags.last() else return @whole.woven_mm
  rate = if @tags.size == 1 { @whole } else { @tags[@tags.size - 2].shrinkage_to(last) }
  rest = @whole.finished_mm - last.finished_mm
  min(last.woven_mm + rest * rate.woven_mm / rate.finished_mm, @whole.woven_mm)
}

// The cloth's start, then each found tag, and then its end. A tag may be at either end.
fn Scale.pin(self, index: Int) -> Pin {
  require 0 <= index <= @tags.size + 1

  if index == 0 {
    Pin { finished_mm: 0, woven_mm: @kept_from() }
  } else if index <= @tags.size {
    @tags[index - 1]
  } else {
    Pin { finished_mm: @whole.finished_mm, woven_mm: @kept_to() }
  }
}

// Takes a position from the finished scale to the woven one.
pub fn Scale.as_woven(self, at: Position) -> Position {
  require at <= @whole.finished_mm

  index = @tags.partition_point(tag => tag.finished_mm <= at)
  from = @pin(index)
  if at == from.finished_mm { from.woven_mm } else { from.toward(@pin(index + 1), at) }
}
