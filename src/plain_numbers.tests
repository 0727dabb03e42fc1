// Slow, plain versions of the percentage and the estimate, on plain_run's flat lists. They're here
// to check history.stet, upcoming.stet, amounts.stet, progress.stet and estimate.stet, so they
// mustn't share their code.
import ./plain_growth { Lean, Seen }
import ./plain_run { PlainRun, Row, Said, namesakes }

// The value that this share of the others is below, found between its two neighbors.
fn quantile(values: [F64], share: F64) -> F64? {
  if values.is_empty() { return none }
  ordered = values.sorted_by(value => value)
  place = share * F64(values.size - 1)
  below = place.floor().to_int() else panic("it's a place in the list")
  above = min(below + 1, values.size - 1)
  ordered[below] + (ordered[above] - ordered[below]) * (place - F64(below))
}

pub fn median(values: [F64]) -> F64? { quantile(values, 0.5) }

fn mean(values: [F64]) -> F64? {
  if values.is_empty() { none } else { values.sum() / F64(values.size) }
}

fn seconds(row: Row) -> F64 { row.spent.float_seconds() }

fn count(row: Row) -> F64 { F64(row.said.total else row.said.done) }

fn first_total(row: Row) -> F64 { F64(row.totals.first_where(total => total > 0) else 0) }

fn started_at_zero(row: Row) -> Bool { row.totals.first() == 0 }

// The run with each 0 that counts as no total taken out.
fn as_believed(run: PlainRun, earlier: [PlainRun]) -> PlainRun {
  rows = run.rows.map(row => {
    same = namesakes(earlier, row.said.path)
    is_usual = same.count(started_at_zero) > same.count(then => not started_at_zero(then))
    is_doubted = is_usual and row.said.total == 0 and row.said.state is not :done
    Row { ..row, said: Said { ..row.said, total: if is_doubted { none } else { row.said.total } } }
  })

  PlainRun { ..run, rows }
}

// An amount from each earlier run that has one, at the size of `run`.
fn at_size(
  run: PlainRun,
  earlier: [PlainRun],
  lean: Lean,
  amount: fn(PlainRun) -> F64?,
) -> List<F64> {
  sized = earlier.filter_map(then => Seen { size: F64(try then.size), amount: try amount(then) })
  if run.size is some(size) and not sized.is_empty() {
    plain_growth.scaled(sized, F64(size), lean)
  } else {
    earlier.filter_map(then => amount(then))
  }
}

// A stage in an earlier run, and the time and the count that this run takes it to have had.
data Then { row: Row, seconds: F64, count: F64 }

// The runs that had this stage, less those where it ended empty if its total is above 0.
fn runs_for(row: Row, earlier: [PlainRun]) -> List<PlainRun> {
  has_items = row.said.total is some(total) and total > 0
  earlier.filter(run => {
    run.find(row.said.path) is some(then) and not (has_items and then.said.total == 0)
  })
}

fn is_new(row: Row, earlier: [PlainRun]) -> Bool { runs_for(row, earlier).is_empty() }

fn same_stage(run: PlainRun, row: Row, all_earlier: [PlainRun], lean: Lean) -> List<Then> {
  (path, earlier) = (row.said.path, runs_for(row, all_earlier))
  var times = at_size(run, earlier, lean, then => seconds(try then.find(path)))
  var counts = at_size(run, earlier, lean, then => {
    counted = count(try then.find(path))
    if counted > 0.0 { counted } else { none }
  })

  namesakes(earlier, path).map(then => {
    (time, counted) = (times.remove(0), if count(then) > 0.0 { counts.remove(0) } else { 0.0 })
    if items(row, then) is not none and count(then) > 0.0 {
      Then { row: then, seconds: seconds(then), count: count(then) }
    } else {
      Then { row: then, seconds: time, count: counted }
    }
  })
}

fn began(row: Row) -> (Int, Bool) { row.began else (Int.max_value(), true) }

// The parts of `run` that began before none of `met`, and that `other` doesn't have at all. They're
// in the order that they began, and on a tie the planned ones come first, and then it's by name.
fn only_in(run: PlainRun, other: PlainRun, path: [Text], met: [List<Text>]) -> List<Row> {
  parts = run.children(path)
  reached = parts.filter(part => met.has(part.said.path))
  parts
    .filter(part => other.find(part.said.path) is none)
    .filter(part => not reached.any(each => began(part) < began(each)))
    .sorted_by(part => (began(part), part.is_discovered, copy part.said.path))
}

// The paths that one earlier run discovered further on, less those that this run has renamed.
fn found_later(run: PlainRun, path: [Text], then: PlainRun, runs: [PlainRun]) -> List<List<Text>> {
  begun = run.children(path).filter(part => part.said.state is not :waiting)
  met = begun.map(part => part.said.path).filter(each => then.find(each)?.began is not none)
  missing = only_in(then, run, path, met)
  unusual = missing.filter(part => {
    times = namesakes(runs, part.said.path).size
    times == 1 or 2 * times <= runs.size
  })

  renamed = unusual.first_items(only_in(run, then, path, met).size)
  missing.filter(part => part.is_discovered and not renamed.has(part)).map(part => part.said.path)
}

// A stage's reported substages, and those that most earlier runs discovered further on.
fn parts_of(run: PlainRun, row: Row, earlier: [PlainRun]) -> List<Row> {
  path = row.said.path
  reported = run.children(path)
  if reported.is_empty() or row.said.state is :done { return reported }

  runs = earlier.filter(then => then.find(path) is not none)
  found = runs.map(then => found_later(run, path, then, runs))
  named = Set.of(found.flat_map(paths => copy paths))
    .keys()
    .filter(each => 2 * found.count(paths => paths.has(each)) > runs.size)

  // No real stage has an empty name.
  var unnamed = List<List<Text>>()
  while 2 * found.count(paths => paths.count(it => not named.has(it)) > unnamed.size) > runs.size {
    unnamed.push(path + [""])
  }

  reported + (named + unnamed).map(each => Row { said: Said { path: each } })
}

// How many items a stage will end with, going by one earlier run.
fn items(row: Row, then: Row) -> F64? {
  if row.said.state is :done and row.said.done > 0 { return count(row) }
  total = F64(try row.said.total)
  if row.said.state is :done or first_total(then) == 0.0 { return total }
  max(total, first_total(row) * (count(then) / first_total(then)))
}

// The time in a run that's charged to a stage and to none of its substages.
fn seconds_outside(run: PlainRun, row: Row) -> F64 {
  var rest = row.spent
  for part in run.children(row.said.path) { rest -= part.spent }
  rest.float_seconds()
}

fn usual_gap(run: PlainRun, row: Row, earlier: [PlainRun]) -> F64 {
  median(at_size(run, earlier, :likely, then => {
    same = try then.find(row.said.path)
    if then.children(row.said.path).is_empty() { 0.0 } else { seconds_outside(then, same) }
  })) else 0.0
}

// Each new part's share of the time that earlier runs gave to parts that this one doesn't have.
fn inherited(run: PlainRun, row: Row, earlier: [PlainRun], lean: Lean) -> F64? {
  ours = parts_of(run, row, earlier)
  paths = ours.map(part => part.said.path)
  if not ours.any(part => is_new(part, earlier)) { return none }
  share = try median(at_size(run, earlier, lean, then => {
    (same, parts) = (try then.find(row.said.path), then.children(row.said.path))
    heirs = F64(ours.count(part => then.find(part.said.path) is none or is_new(part, earlier)))
    if parts.is_empty() { return seconds(same) / heirs }
    parts.filter(part => not paths.has(part.said.path)).sum(seconds) / heirs
  }))

  if share == 0.0 { none } else { share }
}

fn weights_of_parts(run: PlainRun, row: Row, earlier: [PlainRun]) -> List<F64> {
  known = parts_of(run, row, earlier).map(part => weight(run, part, earlier))
  usual = inherited(run, row, earlier, :likely) else mean(known.filter_map(each => each)) else 0.001
  known.map(each => each else usual)
}

fn weight(run: PlainRun, row: Row, earlier: [PlainRun]) -> F64? {
  if is_new(row, earlier) { return none }
  weights = weights_of_parts(run, row, earlier)
  if not weights.is_empty() { return weights.sum() + usual_gap(run, row, earlier) }

  times = same_stage(run, row, earlier, :likely).map(then => {
    scale = if items(row, then.row) is some(n) and then.count > 0.0 { n / then.count } else { 1.0 }
    then.seconds * scale
  })

  max(try median(times), 0.001)
}

pub fn job_fraction_done(reported: PlainRun, earlier: [PlainRun]) -> F64 {
  run = as_believed(reported, earlier)
  fraction_done(run, run.rows[0], earlier)
}

fn fraction_done(run: PlainRun, row: Row, earlier: [PlainRun]) -> F64 {
  parts = parts_of(run, row, earlier)
  if not parts.is_empty() {
    (weights, gap) = (weights_of_parts(run, row, earlier), usual_gap(run, row, earlier))
    var left = if row.said.state is :done { 0.0 } else { max(gap - seconds_outside(run, row), 0.0) }
    for i, part in parts {
      left += weights[i] * (1.0 - fraction_done(run, part, earlier))
    }

    return 1.0 - left / (weights.sum() + gap)
  }

  (done, same) = (F64(row.said.done), namesakes(runs_for(row, earlier), row.said.path))
  usual_count = median(same_stage(run, row, earlier, :likely).map(then => then.count)) else 0.0
  match (row.said.state, row.said.total) {
    (:waiting, _) => 0.0
    (:done, _) => 1.0
    (:running, some(_)) if done == 0.0 => 0.0
    (:running, some(_)) =>
      done / (median(same.filter_map(then => items(row, then))) else count(row))
    (:running, none) if done > 0.0 and usual_count > 0.0 => min(done / usual_count, 0.9)
    (:running, none) => weight(run, row, earlier).map(it => min(seconds(row) / it, 0.9)) else 0.0
  }
}

// Seconds, in the order earliest, likely, latest.
pub type Range = [F64; 3]

fn range_of(predictions: [F64]) -> Range? {
  likely = try median(predictions)
  margin = 1.1 + 0.9 / F64(predictions.size)
  [(try quantile(predictions, 0.1)) / margin, likely, (try quantile(predictions, 0.9)) * margin]
}

// By the clock alone, a stage is likely no more than 90% done, and may be only two thirds done.
fn less_time_spent(whole: Range, spent: F64) -> Range {
  [
    max(whole[0] - spent, 0.0),
    max(whole[1] - spent, spent / 9.0),
    max(whole[2] - spent, spent / 2.0),
  ]
}

// The time to get to `goal` items, as if this run had also done a quarter of them at the old pace.
fn time_to(goal: F64, row: Row, spent: F64, then: Then) -> F64 {
  done = F64(row.said.done)
  if done >= goal { return 0.0 }
  old_count = if then.count == 0.0 { goal } else { then.count }
  (old_pace, quarter) = (then.seconds / old_count, min(goal, old_count) / 4.0)
  (goal - done) * ((spent + quarter * old_pace) / (done + quarter))
}

// The time left in a stage, without looking at its substages. It's what the stage would have been
// told at its last count, had it been late by as much as its next item is, less the wait since.
fn own_time_left(row: Row, same: [Then]) -> Range? {
  (done, at_count) = (F64(row.said.done), row.spent_at_count.float_seconds())
  next_items = same.map(then => {
    goal = items(row, then.row) else if done > 0.0 { then.count } else { 0.0 }
    rest = time_to(goal, row, at_count, then)
    if goal > done + 1.0 { rest / (goal - done) } else { rest }
  })

  (waited, due) = ((row.spent - row.spent_at_count).float_seconds(), median(next_items) else 0.0)
  (late, passed) = if waited > due { (waited - due, due) } else { (0.0, waited) }
  var range = try told_at_count(row, at_count + late, same)
  for edit left in range { left = max(left - passed, 0.0) }
  range
}

fn told_at_count(row: Row, spent: F64, same: [Then]) -> Range? {
  done = row.said.done
  total = row.said.total else {
    wholes = same.map(then => {
      is_counted = done > 0 and then.count > 0.0
      if is_counted { spent + time_to(then.count, row, spent, then) } else { then.seconds }
    })

    return less_time_spent(try range_of(wholes), spent)
  }

  if not same.is_empty() {
    return range_of(same.filter_map(then => time_to(try items(row, then.row), row, spent, then)))
  }

  if done == total { return [0.0; 3] }
  if done == 0 or row.spent == 0s { return none }
  range_of([seconds(row) * F64(total - done) / F64(done)])
}

// How long these take in all, on average, leaving out any that take no time or can't be foreseen.
fn mean_time(run: PlainRun, parts: [Row], earlier: [PlainRun], lean: Lean) -> F64? {
  wholes = parts.filter_map(part => seconds(part) + (try time_left(run, part, earlier, lean))[1])
  mean(wholes.filter(whole => whole > 0.0))
}

pub fn job_time_left(reported: PlainRun, earlier: [PlainRun]) -> Range? {
  run = as_believed(reported, earlier)
  likely = try time_left(run, run.rows[0], earlier, :likely)
  early = try time_left(run, run.rows[0], earlier, :early)
  late = try time_left(run, run.rows[0], earlier, :late)
  [min(early[0], likely[0]), likely[1], max(late[2], likely[2])]
}

fn time_left(run: PlainRun, row: Row, earlier: [PlainRun], lean: Lean) -> Range? {
  if row.said.state is :done { return [0.0; 3] }
  (parts, same) = (parts_of(run, row, earlier), same_stage(run, row, earlier, lean))
  newcomers = parts.filter(part => is_new(part, earlier))
  likely = mean_time(run, parts, earlier, lean).map(of_all => {
    inherited(run, row, earlier, lean)
        .map(share => mean_time(run, newcomers, earlier, lean) else share)
      else of_all
  })

  guess: Range? = likely.map(it => [it / 4.0, it, it * 4.0])
  var ranges = parts.filter_map(part => {
    time_left(run, part, earlier, lean)
      else guess.map(whole => less_time_spent(whole, seconds(part)))
  })

  if parts.is_empty() or ranges.size < parts.size { return own_time_left(row, same) }
  idle_times = at_size(run, earlier, lean, then => then.find(row.said.path)?.idle.float_seconds())
    .map(whole => max(whole - row.idle.float_seconds(), 0.0))
  ranges.push(range_of(idle_times) else [0.0; 3])
  [ranges.sum(it => it[0]), ranges.sum(it => it[1]), ranges.sum(it => it[2])]
}
