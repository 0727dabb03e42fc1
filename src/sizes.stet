// How big a job is, by its owner's word, in whatever unit suits its kind.

pub type JobSize = Int where 1 <= it <= 999_999_999_999

// Sizes with the same number of digits form a band.
pub table band(size: JobSize) -> Int {
  1..=9                             => 1
  10..=99                           => 2
  100..=999                         => 3
  1_000..=9_999                     => 4
  10_000..=99_999                   => 5
  100_000..=999_999                 => 6
  1_000_000..=9_999_999             => 7
  10_000_000..=99_999_999           => 8
  100_000_000..=999_999_999         => 9
  1_000_000_000..=9_999_999_999     => 10
  10_000_000_000..=99_999_999_999   => 11
  100_000_000_000..=999_999_999_999 => 12
}

pub spec fn is_in_band(other: JobSize?, size: JobSize) -> Bool {
  other is some(theirs) and band(theirs) == band(size)
}

// Where the band of `other` comes in the order that a job of `size` goes by: its own is 0, and then
// come the nearest, the larger first. To a job with no size, all runs are alike.
pub fn distance(size: JobSize?, other: JobSize?) -> Int {
  claim if size is some(ours) { result >= 0 and (result == 0) == is_in_band(other, ours) }

  own = band(size else return 0)
  theirs = band(other else return Int.max_value())
  if theirs > own { 2 * (theirs - own) - 1 } else { 2 * (own - theirs) }
}

pub proof fn nearest_band_comes_first(size: JobSize, a: JobSize, b: JobSize) {
  spec from_a = (band(a) - band(size)).abs()
  spec from_b = (band(b) - band(size)).abs()
  claim (distance(size, a) < distance(size, b))
    == (from_a < from_b or (from_a == from_b and band(a) > band(b)))
}

test "a size's band is its number of digits" {
  digits = each(1..=12)
  expect band(10.pow(digits - 1)) == digits and band(10.pow(digits) - 1) == digits
}
