// Learns how an amount, such as a stage's time or its items, grows with the size of its job.
import ./sizes { JobSize }
import ./stats { median }

// An amount in an earlier run, which is never negative, and the size of that run's job.
pub data Sample { size: JobSize?, amount: F64 }

// What to expect when the samples don't show how an amount grows: that it's in proportion to size,
// or the lesser or the greater of that and no change.
pub type Guess = in_proportion | lesser | greater

pub type Growth = unchanged | guessed(JobSize, Guess) | learned(Fit)

// `expected` is the line's amount for this job. `usual` is the samples' median, as multiples of the
// line's amounts for theirs.
pub type Fit { line: Line, expected: F64, usual: F64 }

data Line { fixed: F64, per_unit: F64 }

fn Line.at(self, size: F64) -> F64 { @fixed + @per_unit * size }

data Point { size: F64, amount: F64, weight: F64 }

// A difference this small, as a share of the whole, may be only rounding.
const rounding = 1e-6

// How the samples carry over to a job of this size.
pub fn learn(samples: [Sample], size: JobSize?, guess: Guess) -> Growth {
  ours = size else return :unchanged
  points = samples.filter_map(sample => {
    theirs = try sample.size

    // Where no line suits every run, a crowd of tiny ones mustn't outvote a few of this job's size.
    weight = (F64(min(ours, theirs)) / F64(max(ours, theirs))).sqrt()
    Point { size: F64(theirs), amount: sample.amount, weight }
  })

  line = line_through(points) else return :guessed(ours, guess)
  expected = line.at(F64(ours))
  if expected == 0.0 { return :unchanged }
  usual = median(points.map(it => it.amount / line.at(it.size))) else panic("a line has points")
  :learned(Fit { line, expected, usual })
}

// What one of the samples would have been in this job.
pub fn Growth.resize(self, sample: Sample) -> F64 {
  theirs = F64(sample.size else return sample.amount)
  match self {
    :unchanged => sample.amount
    :guessed(ours, guess) => {
      in_proportion = sample.amount * F64(ours) / theirs
      match guess {
        :in_proportion => in_proportion
        :lesser => min(in_proportion, sample.amount)
        :greater => max(in_proportion, sample.amount)
      }
    }

    // The samples keep their spread, and their median is put on the line. If most are far below
    // it, as when small jobs skip a stage, dividing by `usual` would make the others huge.
    :learned(fit) => {
      off_by = sample.amount / fit.line.at(theirs) - fit.usual
      fit.expected * (1.0 + off_by / max(fit.usual, 1.0))
    }
  }
}

pub fn resize_all(samples: [Sample], size: JobSize?, guess: Guess) -> List<F64> {
  growth = learn(samples, size, guess)
  samples.map(sample => growth.resize(sample))
}

// Returns none if the sizes are too alike to tell, or would be without one freak run.
fn line_through(points: [Point]) -> Line? {
  if not are_spread(points) { return none }
  line = best_line(points)
  for i, point in points {
    is_freak = points.size > 2 and miss(line, point) > 0.5 + rounding
    if is_freak and not are_spread(points[..i] + points[i + 1..]) { return none }
  }

  line
}

fn are_spread(points: [Point]) -> Bool {
  smallest = points.min_by(point => point.size) else return false
  points.any(point => point.size >= 2.0 * smallest.size)
}

// Tries the level line and the proportional one through each point, and the line through each two.
// The first wins a tie, so that rounding doesn't decide.
fn best_line(points: [Point]) -> Line {
  var lines = List<Line>()
  for i, point in points {
    lines.push(Line { fixed: 0.0, per_unit: point.amount / point.size })
    lines.push(Line { fixed: point.amount, per_unit: 0.0 })
    for other in points[..i] {
      if other.size == point.size { continue }
      per_unit = (point.amount - other.amount) / (point.size - other.size)

      // In a far larger amount, the fixed part would be lost to rounding.
      smaller = if other.size < point.size { other } else { point }
      fixed = smaller.amount - per_unit * smaller.size
      if fixed > 0.0 and per_unit > 0.0 { lines.push(Line { fixed, per_unit }) }
    }
  }

  var best = lines[0], least = F64.infinity()
  for line in lines {
    found = misfit(line, points)
    if found < least * (1.0 - rounding) { (best, least) = (line, found) }
  }

  best
}

// The sum of a line's misses, times their sum without the worst. So a line that suits every run
// beats any other, and failing that, one that suits all but a freak does.
fn misfit(line: Line, points: [Point]) -> F64 {
  var worst = 0.0, others = 0.0
  for point in points {
    weighted = point.weight * miss(line, point)
    others += min(worst, weighted)
    worst = max(worst, weighted)
  }

  // Among a few runs, some line suits all but one by chance.
  if points.size < 5 { return worst + others }
  (worst + others) * (others + 1e-100)  // If the others are all on the line, the worst decides.
}

// It's from 0 to 1, so a freak can only count for so much. A float's last digits don't count.
fn miss(line: Line, point: Point) -> F64 {
  on_line = line.at(point.size)
  (apart, larger) = ((on_line - point.amount).abs(), max(on_line, point.amount))
  if apart <= larger * 1e-13 { 0.0 } else { apart / larger }
}
