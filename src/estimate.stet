// Works out when a job is likely to finish, from earlier runs and from its own pace so far.
import sorted
import ./amounts { Precedent }
import ./growth { Guess }
import ./history { Compared }
import ./progress { max_guessed_fraction }
import ./report { Count }
import ./stats { add_up, mean, median }

// A wait that's longer than a century is no estimate at all.
const longest_wait = 3_155_760_000.0

// Even with no work left, the worker needs a moment to say so before its job is overdue.
const shortest_latest = 5.0

// `runs` is how many earlier runs it was learned from.
pub data Estimate { made_at: Moment, earliest: Moment, likely: Moment, latest: Moment, runs: Int }
  where made_at <= earliest <= likely <= latest

// Returns none if there's nothing to go by yet.
pub fn of_job(job: Compared, now: Moment) -> Estimate? {
  left = try time_left_in_job(job)
  if left.high > longest_wait { return none }
  Estimate {
    made_at: now,
    earliest: now + try Duration.from_float_seconds(left.low),
    likely: now + try Duration.from_float_seconds(left.likely),
    latest: now + try Duration.from_float_seconds(max(left.high, shortest_latest)),
    runs: job.earlier.size,
  }
}

// What to tell an owner at `now`, which may be long after the estimate was made. No time in the
// past is ever promised, so once the whole range has passed there's no estimate.
pub fn Estimate.as_of(self, now: Moment) -> Estimate? {
  claim (result is none) == (now > @latest)
  claim if result is some(shown) { now <= shown.earliest and shown.latest == @latest }

  if now > @latest { return none }
  Estimate { ..self, earliest: max(@earliest, now), likely: max(@likely, now) }
}

// A range of seconds, with low <= likely <= high.
data Span { low: F64, likely: F64, high: F64 }

const no_time = Span { low: 0.0, likely: 0.0, high: 0.0 }

fn sum_of(spans: [Span]) -> Span {
  Span {
    low: add_up(spans.map(span => span.low)),
    likely: add_up(spans.map(span => span.likely)),
    high: add_up(spans.map(span => span.high)),
  }
}

// What's left of it once these seconds have passed.
fn Span.less(self, seconds: F64) -> Span {
  Span {
    low: max(@low - seconds, 0.0),
    likely: max(@likely - seconds, 0.0),
    high: max(@high - seconds, 0.0),
  }
}

// What's left of a stage whose whole time should be this, when no total says that it's nearly over.
// The longer that it overruns, the longer it may yet take.
fn Span.open_ended_after(self, spent: F64) -> Span {
  Span {
    low: max(@low - spent, 0.0),
    likely: max(@likely, spent / max_guessed_fraction) - spent,
    high: max(@high, spent * 1.5) - spent,
  }
}

// The middle 80% of some predictions, with a margin that shrinks as there are more of them. From
// just one, it's half to double.
fn span_of(predictions: [F64]) -> Span? {
  found = try sorted.quantiles(predictions, [0.1, 0.5, 0.9])
  (low, likely, high) = (found[0], found[1], found[2])
  margin = 1.1 + 0.9 / F64(predictions.size)
  Span { low: low / margin, likely, high: high * margin }
}

// Where it's only a guess that time is in proportion to size, the range also allows for size making
// no difference.
fn time_left_in_job(job: Compared) -> Span? {
  span = try time_left(job, :in_proportion)
  if job.size is none { return span }
  (shorter, longer) = (try time_left(job, :lesser), try time_left(job, :greater))
  Span { ..span, low: min(shorter.low, span.low), high: max(longer.high, span.high) }
}

fn time_left(stage: Compared, guess: Guess) -> Span? {
  if stage.now.state is :done { return no_time }
  time_left_in_substages(stage, guess) else own_time_left(stage, guess)
}

// Returns none if the stage has no substages, or if one of them can't even be guessed.
fn time_left_in_substages(stage: Compared, guess: Guess) -> Span? {
  if stage.stages.is_empty() { return none }

  parts = stage.stages.map(substage => time_left(substage, guess))
  rough = guess_for_substage(stage, parts, guess)
  var spans: List<Span> = [idle_time_left(stage, guess)]
  for i, substage in stage.stages {
    spans.push(parts[i] else (try rough).open_ended_after(substage.now.spent.float_seconds()))
  }

  sum_of(spans)
}

// A rough time for a substage about which nothing is known: a quarter to four times its siblings'.
// If it has taken the place of others, it goes by the siblings that have too, or by those others.
fn guess_for_substage(parent: Compared, times_left: [Span?], guess: Guess) -> Span? {
  var wholes = List<F64>(), new_wholes = List<F64>()
  for i, sibling in parent.stages {
    whole = sibling.now.spent.float_seconds() + (times_left[i] else continue).likely
    if whole <= 0.0 { continue }
    wholes.push(whole)
    if not sibling.has_history() { new_wholes.push(whole) }
  }

  of_siblings = try mean(wholes)
  likely = if amounts.stand_in(parent, guess) is some(seconds) {
    mean(new_wholes) else seconds
  } else {
    of_siblings
  }

  Span { low: likely / 4.0, likely, high: likely * 4.0 }
}

// The time that a stage can still be expected to spend between its substages, or after the last.
fn idle_time_left(stage: Compared, guess: Guess) -> Span {
  micros = amounts.resized(stage, guess, then => F64(then.tally.idle.micros()))
  span_of(micros.map(whole => max(whole - F64(stage.now.idle.micros()), 0.0) / 1e6)) else no_time
}

// How many items a stage has done, and the seconds that its pace is judged by.
data Effort { done: F64, spent: F64 }

// What's left of a stage by its own counts and history, without looking at its substages.
//
// Time on the item under way is no sign of slowness until it's more than that item should take. Up
// to there it only brings the finish nearer, so the finish stays where the last count put it.
fn own_time_left(stage: Compared, guess: Guess) -> Span? {
  (now, measure, earlier) = (stage.now, amounts.measure(stage), amounts.precedents(stage, guess))
  counted = Effort { done: F64(now.done), spent: (now.spent - now.on_item).float_seconds() }
  one_item = match measure {
    :total(_) | :count => seconds_for_next_item(counted, earlier)
    :clock => 0.0  // It may not be counting at all.
  }

  on_item = now.on_item.float_seconds()
  effort = Effort { ..counted, spent: counted.spent + max(on_item - one_item, 0.0) }
  left = match measure {
    :total(total) => left_by_total(effort, total, earlier)
    :count => left_by_count(effort, earlier)
    :clock => left_by_clock(effort, earlier)
  }

  left?.less(min(on_item, one_item))
}

// The rest of its items, at this run's pace alone if there's no earlier one.
fn left_by_total(effort: Effort, total: Count, earlier: [Precedent]) -> Span? {
  if not earlier.is_empty() {
    return span_of(earlier.map(then => seconds_to_goal(effort, then)))
  }

  if effort.done == F64(total) { return no_time }
  if effort.done == 0.0 or effort.spent == 0.0 { return none }
  span_of([effort.spent / effort.done * (F64(total) - effort.done)])
}

// It's taken to have as many items as each earlier run had, or the time of one that counted none.
fn left_by_count(effort: Effort, earlier: [Precedent]) -> Span? {
  wholes = earlier.map(then => {
    if then.items > 0.0 { effort.spent + seconds_to_goal(effort, then) } else { then.seconds }
  })

  span_of(wholes)?.open_ended_after(effort.spent)
}

// It's taken to last as long as each earlier run did.
fn left_by_clock(effort: Effort, earlier: [Precedent]) -> Span? {
  span_of(earlier.map(then => then.seconds))?.open_ended_after(effort.spent)
}

// It's 0 if no item is expected, or there's no history. All the earlier runs share this one limit,
// or the fastest would move the median too soon.
fn seconds_for_next_item(effort: Effort, earlier: [Precedent]) -> F64 {
  paces = earlier.map(then => seconds_to_goal(effort, then) / max(then.goal() - effort.done, 1.0))
  median(paces) else 0.0
}

// How long the rest of the items take, at a blend of this run's pace and an earlier one's. The two
// count equally once this run has done a quarter of the items, and this one's more from then on.
fn seconds_to_goal(effort: Effort, then: Precedent) -> F64 {
  goal = then.goal()
  rest = goal - effort.done
  if rest <= 0.0 { return 0.0 }

  items_then = if then.items > 0.0 { then.items } else { goal }
  borrowed_items = min(goal, items_then) / 4.0
  borrowed_seconds = then.seconds * borrowed_items / items_then
  rest * (effort.spent + borrowed_seconds) / (effort.done + borrowed_items)
}
