// How the tags that have been found line up a cloth's finished scale with its woven one.
import ./geometry { Shrinkage }
import ./units { Position }

// One line across the cloth, on both scales.
pub data Pin { finished_mm: Position, woven_mm: Position }

// Whether this comes first on both scales, and the cloth from here to `next` hasn't grown.
pub fn Pin.leads_to(self, next: Pin) -> Bool {
  0 < next.finished_mm - @finished_mm <= next.woven_mm - @woven_mm
}

pub fn Pin.fits_with(self, other: Pin) -> Bool {
  // Two tags aren't at one place, out of their woven order, or farther apart than they were woven.
  claim {
    (apart, woven_apart) = (other.finished_mm - @finished_mm, other.woven_mm - @woven_mm)
    result == (apart != 0 and (apart > 0) == (woven_apart > 0) and apart.abs() <= woven_apart.abs())
  }

  @leads_to(other) or other.leads_to(self)
}

// Whether this is on the cloth, and no farther from either end than it was woven.
pub fn Pin.fits_in(self, whole: Shrinkage) -> Bool {
  // The rules and the routes both call this, so only its claim would notice a mistake in it.
  claim result
    == (@finished_mm <= whole.finished_mm
      and @finished_mm <= @woven_mm
      and whole.finished_mm - @finished_mm <= whole.woven_mm - @woven_mm)

  @finished_mm <= @woven_mm and 0 <= whole.finished_mm - @finished_mm <= whole.woven_mm - @woven_mm
}

// Takes a position between two pins to the woven scale, in proportion and rounded down.
fn Pin.toward(self, next: Pin, at: Position) -> Position {
  require @leads_to(next), @finished_mm <= at <= next.finished_mm
  claim @is_in_proportion(next, at, result)
  claim @woven_mm + (at - @finished_mm) <= result <= next.woven_mm - (next.finished_mm - at)

  @woven_mm + @shrinkage_to(next).as_woven(at - @finished_mm)
}

spec fn Pin.is_in_proportion(self, next: Pin, finished_mm: Int, woven_mm: Int) -> Bool {
  (apart, woven_apart) = (next.finished_mm - @finished_mm, next.woven_mm - @woven_mm)
  gone = woven_mm - @woven_mm
  gone * apart <= (finished_mm - @finished_mm) * woven_apart < (gone + 1) * apart
}

fn Pin.shrinkage_to(self, next: Pin) -> Shrinkage {
  require @leads_to(next)

  Shrinkage { woven_mm: next.woven_mm - @woven_mm, finished_mm: next.finished_mm - @finished_mm }
}

// A finished cloth's lengths, and its found tags in the order that they were woven.
pub type Scale { pub readonly whole: Shrinkage, pub readonly tags: List<Pin> }
  claim every tag in @tags { tag.fits_in(@whole) }
  claim are_in_order(@tags)

spec fn are_in_order(tags: [Pin]) -> Bool {
  every i in 0..tags.size {
    every j in i + 1..tags.size { tags[i].leads_to(tags[j]) }
  }
}

proof fn neighbors_settle_order(tags: [Pin], first: Int, last: Int) {
  require every i in 1..tags.size { tags[i - 1].leads_to(tags[i]) }
  require 0 <= first < last < tags.size
  claim tags[first].leads_to(tags[last])

  if first + 1 < last { neighbors_settle_order(tags, first, last - 1) }
}

pub fn Scale.new(whole: Shrinkage, take tags: List<Pin>) -> Scale {
  require tags.all(tag => tag.fits_in(whole))
  require every i in 1..tags.size { tags[i - 1].leads_to(tags[i]) }
  claim result.whole == whole and result.tags == old tags

  prove every i in 0..tags.size {
    every j in i + 1..tags.size { tags[i].leads_to(tags[j]) }
  } by {
    neighbors_settle_order(tags, i, j)
  }

  Scale { whole, tags }
}

// Where the finished cloth starts, as woven. The cloth outside the tags is taken to have shrunk as
// it did between the nearest two.
pub fn Scale.kept_from(self) -> Position {
  claim if @tags.first() is some(tag) {
    result <= tag.woven_mm - tag.finished_mm
  } else {
    result == 0
  }

  first = @tags.first() else return 0
  rate = if @tags.size == 1 { @whole } else { first.shrinkage_to(@tags[1]) }
  max(first.woven_mm - first.finished_mm * rate.woven_mm / rate.finished_mm, 0)
}

// Where the finished cloth ends, as woven.
pub fn Scale.kept_to(self) -> Position {
  claim result <= @whole.woven_mm
  claim if @tags.last() is some(tag) {
    result >= tag.woven_mm + @whole.finished_mm - tag.finished_mm
  } else {
    result == @whole.woven_mm
  }

  last = @tags.last() else return @whole.woven_mm
  rate = if @tags.size == 1 { @whole } else { @tags[@tags.size - 2].shrinkage_to(last) }
  rest = @whole.finished_mm - last.finished_mm
  min(last.woven_mm + rest * rate.woven_mm / rate.finished_mm, @whole.woven_mm)
}

// The cloth's start, then each found tag, and then its end. A tag may be at either end.
fn Scale.pin(self, index: Int) -> Pin {
  require 0 <= index <= @tags.size + 1

  if index == 0 {
    Pin { finished_mm: 0, woven_mm: @kept_from() }
  } else if index <= @tags.size {
    @tags[index - 1]
  } else {
    Pin { finished_mm: @whole.finished_mm, woven_mm: @kept_to() }
  }
}

// Takes a position from the finished scale to the woven one.
pub fn Scale.as_woven(self, at: Position) -> Position {
  require at <= @whole.finished_mm
  claim every tag in @tags {
    if at == tag.finished_mm { result == tag.woven_mm }
  }

  claim @kept_from() <= result <= @kept_to()
  claim if at == 0 { result == @kept_from() }
  claim if at == @whole.finished_mm { result == @kept_to() }
  claim every i in 0..=@tags.size {
    (low, high) = (@pin(i), @pin(i + 1))
    if low.finished_mm <= at < high.finished_mm { low.is_in_proportion(high, at, result) }
  }

  // A cloth that has no found tags is taken to have shrunk evenly.
  claim if @tags.is_empty() { result == @whole.as_woven(at) }

  index = @tags.partition_point(tag => tag.finished_mm <= at)
  from = @pin(index)
  if at == from.finished_mm { from.woven_mm } else { from.toward(@pin(index + 1), at) }
}

// Two places on the finished cloth are never taken for one on the loom, put out of order or put
// outside the woven cloth.
pub proof fn tags_keep_weaving_order(scale: Scale, first: Position, second: Position) {
  require first < second <= scale.whole.finished_mm
  claim 0 <= scale.as_woven(first) < scale.as_woven(second) <= scale.whole.woven_mm
}
