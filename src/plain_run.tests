// A slow, plain version of a run and its stalls: one flat list of stages, searched by their paths.
// It's here to check stage.stet, lessons.stet, history.stet and stall.stet, so it mustn't share
// their code.
import json { Json }
import ./report { Phase, Reported }

// What a report says of one stage. The whole job has the empty path.
pub data Said is Json {
  path: List<Text>,
  state: Phase = :waiting,
  done: Int = 0,
  total: Int? = none,
}

pub data Row {
  said: Said,
  is_discovered: Bool = false,
  began: (Int, Bool)? = none,  // which report first showed that, and whether it was still running
  totals: List<Int> = [],      // those that it has given, less any that it has corrected
  spent: Duration = 0s,
  spent_at_count: Duration = 0s,  // what `spent` was when `done` last changed
  idle: Duration = 0s,
  changed_at: Moment = Moment.epoch(),
  longest_pause: Duration = 0s,
}

// Each stage is followed by its substages.
pub data PlainRun {
  size: Int?,
  rows: List<Row>,
  heard_at: Moment,
  reports: Int = 0,
  skipped: List<List<Text>> = [],  // the paths that were still waiting when it succeeded
}

pub fn begun(now: Moment, size: Int? = none) -> PlainRun {
  PlainRun {
    size,
    rows: [Row { said: Said { path: [], state: :running }, changed_at: now }],
    heard_at: now,
  }
}

fn is_within(path: [Text], top: [Text]) -> Bool { path.first_items(top.size) == top }

fn is_child(path: [Text], parent: [Text]) -> Bool {
  path.size == parent.size + 1 and is_within(path, parent)
}

pub fn PlainRun.find(self, path: [Text]) -> Row? { @rows.first_where(row => row.said.path == path) }

pub fn PlainRun.children(self, path: [Text]) -> List<Row> {
  @rows.filter(row => is_child(row.said.path, path))
}

fn PlainRun.within(self, path: [Text]) -> List<Said> {
  @rows.map(row => row.said).filter(said => is_within(said.path, path))
}

// The same stage in each earlier run that had it.
pub fn namesakes(earlier: [PlainRun], path: [Text]) -> List<Row> {
  earlier.filter_map(run => run.find(path))
}

fn closed(said: Said) -> Said {
  if said.state is :done { return copy said }
  Said { ..said, state: :done, done: said.total else said.done }
}

fn PlainRun.spelled_out(self, stages: [Reported], parent: List<Text>) -> List<Said> {
  stages.flat_map(stage => {
    path: List<Text> = parent + [stage.name]
    if stage == Reported { name: stage.name, state: :done } and @find(path) is not none {
      return @within(path).map(said => closed(said))
    }

    [Said { path, state: stage.state, done: stage.done, total: stage.total }]
      + @spelled_out(stage.stages, path)
  })
}

pub fn PlainRun.after_report(self, stages: [Reported], now: Moment) -> PlainRun {
  @after([Said { path: [], state: :running }] + @spelled_out(stages, []), now)
}

pub fn PlainRun.after_success(self, now: Moment) -> PlainRun {
  skipped = @within([]).filter(said => said.state is :waiting).map(said => said.path)
  var run = PlainRun { ..@after(@within([]).map(said => closed(said)), now), skipped }

  // Success begins nothing.
  for i, edit row in run.rows { row.began = @rows[i].began }
  run
}

fn PlainRun.after(self, report: List<Said>, now: Moment) -> PlainRun {
  interval = max(now - @heard_at, 0s)
  movers = report.filter(said => {
    before = @find(said.path)?.said else Said { path: said.path }
    before.state is :running
      or (said.state is :done and before.state is not :done)
      or said.done > before.done
  })

  at_work = report.map(said => said.path).filter(path => movers.any(it => is_within(it.path, path)))
  rows = report.map(said => {
    path = said.path
    var row = @find(path) else Row {
      said: Said { path },
      is_discovered: not @children(path[..path.size - 1]).is_empty(),
    }

    if at_work.has(path) {
      var share = interval
      for level in 0..path.size {
        share /= at_work.count(other => is_child(other, path[..level]))
      }

      row.spent += share
      if report.any(it => is_child(it.path, path)) and not at_work.any(it => is_child(it, path)) {
        row.idle += share
      }
    }

    (was, has) = (@within(path), report.filter(it => is_within(it.path, path)))
    if was.size != has.size or not has.all(it => was.has(it)) {
      pause = if row.said.state is :running { now - row.changed_at } else { interval }
      if at_work.has(path) { row.longest_pause = max(row.longest_pause, pause) }
      row.changed_at = now
    }

    if said.state is not :waiting {
      row.began = row.began else (@reports, said.state is :running)
    }

    if said.done != row.said.done { row.spent_at_count = row.spent }
    if said.total is some(total) {
      is_lowered = total < (row.totals.first_where(it => it > 0) else 0)
      if is_lowered { row.totals.retain(it => it == 0) }
      row.totals.push(total)
    }

    Row { ..row, said }
  })

  PlainRun { size: @size, rows, heard_at: now, reports: @reports + 1 }
}

fn PlainRun.digits(self) -> Int? { "{try @size}".size }

// The bands in the order that this run goes by them, or none of them if it has no size.
fn PlainRun.bands(self) -> List<Int> {
  own = @digits() else return []
  var bands: List<Int> = [own]
  for step in 1..12 { bands.extend([own + step, own - step]) }
  bands
}

// The runs that this one goes by, of all that have ever succeeded, oldest first.
pub fn PlainRun.history(self, all: [PlainRun]) -> List<PlainRun> {
  sized = @bands().flat_map(band => all.filter(run => run.digits() == band).reversed())
  if sized.is_empty() { copy all.last_items(20) } else { copy sized.first_items(20) }
}

fn PlainRun.pauses(self, path: [Text], earlier: [PlainRun]) -> List<Duration> {
  counted = earlier.filter(run => run.find(path) is not none and not run.skipped.has(path))
  band = @bands().first_where(it => counted.any(run => run.digits() == it))
    else return namesakes(counted, path).map(then => then.longest_pause)

  counted.filter(run => run.digits() == band).filter_map(run => {
    pause = (try run.find(path)).longest_pause
    longer = pause.micros().mul_div(try @size, try run.size, :floor).map(micros => 1us * micros)
    max(pause, min(longer else 24h, 24h))
  })
}

// The last moment at which a stage isn't stalled, or none if it isn't being judged.
pub fn PlainRun.deadline(self, row: Row, earlier: [PlainRun]) -> Moment? {
  if row.said.state is not :running { return none }
  if @children(row.said.path).any(child => child.said.state is :running) { return none }

  var pauses = @pauses(row.said.path, earlier).sorted()
  for _ in 0..pauses.size / 10 { _ = pauses.pop() }
  row.changed_at + (pauses.last().map(longest => max(longest + longest, 10s)) else 5m)
}
