// Drives jobs with generated reports, to try the arithmetic on trees that nobody would think of.
import random
import settings
import ./drawn
import ./held { claimed, will }
import ./report { Count, Phase }
import ./room
import ./state

// There are few names, so that stages often meet themselves in other reports and runs.
type Label = a | b | c
data Leaf { label: Label, state: Phase, done: Count, total: Count? }
data Group { label: Label, leaves: List<Leaf> }

// The clock may also be set back.
type Event = report(List<Leaf>, List<Group>) | pass(i32) | succeed(next: JobSize?)

fn leaf_stages(leaves: [Leaf]) -> List<Reported> {
  leaves.map(leaf => Reported {
    name: leaf.label.name,
    state: leaf.state,
    done: if leaf.state is :waiting { 0 } else { min(leaf.done, leaf.total else leaf.done) },
    total: leaf.total,
  })
}

fn without_repeats(stages: List<Reported>) -> List<Reported> {
  Map.of(stages, each => (copy each.name, copy each)).values()
}

test "whatever is reported, the fraction done is from 0 to 1 and history gives an estimate" (
  events: List<Event>,
) {
  var now = Moment.epoch(), kept = List<Lesson>(), earlier = List<Lesson>()
  var job = claimed(Job("export", now))
  for event in events {
    match event {
      :pass(ms) => now += Duration.from_ms(ms)
      :succeed(next) => {
        expect job.finish(will, :succeeded, none, now)
        kept.push(job.lesson() else panic("it succeeded at its first attempt"))
        expect claimed(Job("export", now), kept).run?.estimate is not none
        earlier = lessons.choose(kept, next)
        job = claimed(Job("export", now, next), earlier)
      }
      :report(leaves, groups) => {
        parents = groups.map(group => {
          Reported {
            name: group.label.name,
            state: :running,
            stages: without_repeats(leaf_stages(group.leaves)),
          }
        })

        stages = without_repeats(leaf_stages(leaves) + parents)
        report.validate(stages)
        expect job.report(will, job.sequence() + 1, stages, earlier, now)

        tree = job.run?.tree else panic("it's running")
        expect 0.0 <= progress.fraction_done(history.compare(tree, job.size, earlier)) <= 1.0
        expect tree.stages.sum(each => each.tally.spent.micros()) <= tree.tally.spent.micros()
        expect job.forecasts.size <= 10
      }
    }
  }
}

test "the order of any report's lists, in this run or an earlier one, changes no number" (
  seed: u64,
) {
  has_sizes = each(false, true)
  var rng = random.new(seed), now = Moment.epoch() + 24h
  var earlier = List<Lesson>(), twins = List<Lesson>()
  for _ in 0..6 {
    size = if has_sizes { drawn.size(edit rng) } else { none }
    var job = claimed(Job("export", now, size), earlier)
    var twin = claimed(Job("export", now, size), twins)
    var stages = List<Reported>()
    for sequence in 1..=rng.below(9) {
      now += drawn.gap(edit rng)
      stages = drawn.next_report(edit rng, stages)
      expect job.report(will, sequence, stages, earlier, now)
      expect twin.report(will, sequence, drawn.shuffled(edit rng, stages), twins, now)
      expect twin.percent == job.percent and twin.run?.estimate == job.run?.estimate

      // Even the last digit could round to another percentage.
      expect progress.fraction_done(history.compare(try twin.run?.tree, size, twins))
        == progress.fraction_done(history.compare(try job.run?.tree, size, earlier))
    }

    expect job.finish(will, :succeeded, none, now) and twin.finish(will, :succeeded, none, now)
    earlier.push(try job.lesson())
    twins.push(try twin.lesson())
  }
}

// This rule's test isn't in state.tests, since only this module can build a job that breaks it.
test "the rules refuse a job with over 2,000 stages"
    with settings.Given = settings.give(room.Room { bytes: 2_000 }) {
  (count, now) = (each(2_000, 2_001), Moment.epoch())
  was = claimed(Job("export", now))
  var run = was.run else panic("it has been claimed")
  run.sequence = 1
  parts = List.filled_by(count - 1, i => Stage { name: "{i}" })
  run.tree.stages.push(Stage { name: "table", stages: parts })
  expect state.may_change("will", was, Job { ..was, run }) == (count == 2_000)
}
