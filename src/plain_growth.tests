// A slow, plain version of scaling amounts to a job's size, as README.md describes it. It's here to
// check growth.stet, so it mustn't share its code.
import ./plain_numbers { median }

// An amount in an earlier run, and that run's size.
pub data Seen { size: F64, amount: F64 }

// Which end of a range a guess is for.
pub type Lean = likely | early | late

// A fixed amount, and an amount per unit.
type Line = (F64, F64)

fn on(line: Line, size: F64) -> F64 { line.0 + line.1 * size }

fn has_double(all: [Seen]) -> Bool { all.any(a => all.any(b => a.size >= b.size + b.size)) }

fn miss(line: Line, seen: Seen) -> F64 {
  (a, b) = (on(line, seen.size), seen.amount)
  share = if a == b { 0.0 } else if a > b { (a - b) / a } else { (b - a) / b }
  if share > 1e-13 { share } else { 0.0 }
}

fn score(line: Line, all: [Seen], size: F64) -> F64 {
  misses = all.map(seen => miss(line, seen) * min(seen.size / size, size / seen.size).sqrt())
  but_worst = misses.sorted_by(it => -it)[1..].sum()
  misses.sum() * if all.size >= 5 { but_worst + 1e-100 } else { 1.0 }
}

fn fitted(all: [Seen], size: F64) -> Line? {
  if not has_double(all) { return none }
  var lines = List<Line>()
  for i, seen in all {
    lines.extend([(0.0, seen.amount / seen.size), (seen.amount, 0.0)])
    for other in all[..i].filter(it => it.size != seen.size) {
      pair = [seen, other].sorted_by(it => it.size)
      slope = (pair[1].amount - pair[0].amount) / (pair[1].size - pair[0].size)
      lines.push((pair[0].amount - slope * pair[0].size, slope))
    }
  }

  scored = lines.filter(it => it.0 >= 0.0 and it.1 >= 0.0).map(it => (it, score(it, all, size)))
  least = (try scored.min_by(it => it.1)).1
  line = (try scored.first_where(it => it.1 * 0.999_999 <= least)).0
  vital = all.filter(
    seen => all.count(it => it == seen) == 1 and not has_double(all.filter(it => it != seen))
  )
  if all.size >= 3 and vital.any(seen => miss(line, seen) > 0.500_001) { none } else { line }
}

pub fn scaled(all: [Seen], size: F64, lean: Lean) -> List<F64> {
  line = fitted(all, size) else return all.map(seen => {
    seen.amount * match lean {
      :likely => size / seen.size
      :early => min(size / seen.size, 1.0)
      :late => max(size / seen.size, 1.0)
    }
  })

  if line == (0.0, 0.0) { return all.map(seen => seen.amount) }
  multiples = all.map(seen => seen.amount / on(line, seen.size))
  middle = median(multiples) else panic("a line takes two runs")
  multiples.map(it => on(line, size) * if middle > 1.0 { it / middle } else { it + (1.0 - middle) })
}
