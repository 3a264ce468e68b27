// A roll's grade, from its points and its length.
import json { Json }
import ./units { meter }

pub type Grade = first | second | reject
pub Grade is Json

// The most points per 100 m that a roll of each grade may have.
pub data GradeLimits { first: u32, second: u32 }
  where first <= second, "the first grade can't allow more points than the second"

pub GradeLimits is Json

// This rounds up, so a roll is within a limit exactly when the rate that's shown is.
pub fn points_per_100m(points: Int, length_mm: Int) -> Int {
  require points >= 0, length_mm > 0
  claim (result - 1) * length_mm < points * 100 * meter <= result * length_mm

  (points * 100 * meter).ceil_div(length_mm)
}

pub fn GradeLimits.grade(self, points: Int, length_mm: Int) -> Grade {
  require points >= 0, length_mm > 0
  claim (result is :first) == (points * 100 * meter <= @first * length_mm)
  claim (result is :reject) == (points * 100 * meter > @second * length_mm)

  rate = points_per_100m(points, length_mm)
  if rate <= @first { :first } else if rate <= @second { :second } else { :reject }
}

test "a roll that's a hair over a limit gets the lower grade" {
  limits = GradeLimits { first: 20, second: 40 }
  expect limits.grade(20, 100_000) == :first and limits.grade(20, 99_999) == :second
  expect limits.grade(40, 100_000) == :second and limits.grade(40, 99_999) == :reject
  expect limits.grade(0, 1) == :first
}
