import random { Rng }
import ./stats

// What each run, given as its size and amount, would have been at this size.
fn resized(runs: List<(JobSize, F64)>, size: JobSize?, guess: Guess = :in_proportion) -> List<F64> {
  resize_all(runs.map(run => Sample { size: run.0, amount: run.1 }), size, guess)
}

fn is_about(amounts: [F64], wanted: F64) -> Bool {
  stats.median(amounts) is some(found) and (found - wanted).abs() <= wanted * 1e-9
}

test "with sizes that are under twice one another, growth is a guess" {
  runs: List<(JobSize, F64)> = [(1_000, 30.0), (1_999, 30.0)]
  expect resized(runs, 1_999_000) == [59_970.0, 30_000.0]
  expect resized(runs, 1_999_000, :greater) == [59_970.0, 30_000.0]
  expect resized(runs, 1_999_000, :lesser) == [30.0, 30.0]
  expect resized(runs, 1, :greater) == [30.0, 30.0]
  expect resized([(1_000, 30.0), (2_000, 30.0)], 1_999_000, each(Guess.all)) == [30.0, 30.0]
}

test "nothing is scaled for a job with no size" {
  expect resized([(1, 3.0), (10, 30.0)], none) == [3.0, 30.0]
}

fn some_size(edit rng: Rng, digits: Int) -> JobSize {
  1 + rng.below(10.pow(1 + rng.below(digits)) - 1)
}

// Either part may be nothing. Its amounts are exact as floats, so the samples lose nothing.
fn some_line(edit rng: Rng) -> Line {
  Line {
    fixed: F64(rng.below(3) * rng.below(100)),
    per_unit: F64(rng.below(3) * rng.below(100)) / 1_024.0,
  }
}

test "a fixed amount plus an amount per unit is learned exactly, at any sizes" (seed: u64) {
  var rng = random.new(seed)
  for _ in 0..50 {
    (line, size) = (some_line(edit rng), some_size(edit rng, 12))
    known = List.filled_by(2 + rng.below(19), _ => some_size(edit rng, 12))
    if not known.any(large => known.any(small => large >= 2 * small)) { continue }
    found = resized(known.map(it => (it, line.at(F64(it)))), size)
    expect found.all(amount => is_about([amount], line.at(F64(size))))
  }
}

test "one freak run among ten changes nothing, wherever it is" (seed: u64) {
  var rng = random.new(seed)
  for _ in 0..50 {
    (line, size) = (some_line(edit rng), some_size(edit rng, 6))
    known = List.filled_by(10, _ => some_size(edit rng, 6))
    var runs = known.map(it => (it, line.at(F64(it))))
    runs[rng.below(10)].1 *= [0.0, 0.1, 3.0, 10.0, 1e6][rng.below(5)]
    expect is_about(resized(runs, size), line.at(F64(size)))
  }
}

test "a freak is left out even if most of the other runs have one size" {
  usual = List.filled(8, (JobSize(1_000), 40.0))
  expect is_about(
    resized(usual + [(4_000, 700.0), each((2_000, 50.0), (4_000, 70.0))], 9_000),
    120.0,
  )
}

test "a freak alone doesn't show how an amount grows" {
  runs = List.filled(9, (JobSize(4_000), 40.0)) + [(1_000, 100.0)]
  expect is_about(resized(runs, 9_000), 90.0) and is_about(resized(runs, 9_000, :lesser), 40.0)
}

test "tiny runs that took no time don't outvote a few of this job's size" {
  runs = List.filled(3, (JobSize(50_000), 500.0)) + List.filled(17, (JobSize(10), each(0.0, 0.001)))
  found = resized(runs, 50_000)
  expect is_about(found, 500.0) and found.all(amount => amount <= 1_000.0)
}

test "a freak is left out even if a line through it nearly suits the others" {
  runs = List.filled_by(9, i => (JobSize(1 + i), 59.0)) + [(54_812, 177.0)]
  expect is_about(resized(runs, 721_760), 59.0)
}

test "of three runs, two that are close together don't overrule the other" {
  likely = try stats.median(resized([(1_000, 10.0), (1_100, 10.5), (4_000, 43.0)], 8_000))
  expect 75.0 < likely < 90.0
}
