// Scenes whose numbers were worked out by hand. A worker sends timed reports, and the owner reads
// the percentage and the estimate after each.
import random
import time
import server/scenarios { power_loss, start }
import ./desk { Desk, pass, with_desk }
import ./report { Count, Name, Reported }
import ./runs { Script, counting, done, running, waiting }

with scenarios

// Each scene is tried with sizes and without.
fn with_each_size(scene: fn(Desk, Int?)) {
  size: Int? = each(none, 1_000)
  with_desk(desk => scene(desk, size))
}

// What the owner sees after a report: the percentage, and the times from then to the finish.
data Shown { percent: Int, earliest: Duration, left: Duration, latest: Duration }

fn Desk.watch(self, size: Int?, script: Script) -> List<Shown> {
  var shown = List<Shown>()
  @run(size, script, id => {
    seen = @look(id)
    times = ["made_at", "earliest", "likely", "latest"].map(field => {
      time.parse(seen.text_at("estimate.{field}")) else panic("it isn't a time")
    })

    shown.push(Shown {
      percent: seen.int_at("percent"),
      earliest: times[1] - times[0],
      left: times[2] - times[0],
      latest: times[3] - times[0],
    })
  })

  shown
}

// Checks the percentage and the likely time left after each report. Each write moves the server's
// clock by some microseconds, which can round a percentage down.
fn Desk.expect_numbers(self, size: Int?, script: Script, wanted: [(Int, Duration)]) {
  shown = @watch(size, script)
  expect shown.size == wanted.size
  for i, (percent, left) in wanted {
    expect percent - 1 <= shown[i].percent <= percent
    expect left - 10ms <= shown[i].left <= left + 10ms
  }
}

// It scans for a second, with this total for `copy`, and then copies 900 items.
fn export(first_total: Count) -> Script {
  to_copy = Reported { ..waiting("copy"), total: first_total }
  Script {
    reports: [
      (0s, [counting("scan", 0, 10), to_copy]),
      (500ms, [counting("scan", 5, 10), to_copy]),
      (1s, [done("scan"), counting("copy", 0, first_total)]),
      (2s, [done("scan"), counting("copy", 100, 900)]),
      (5s, [done("scan"), counting("copy", 400, 900)]),
      (9s, [done("scan"), counting("copy", 800, 900)]),
    ],
  }
}

const true_of_export: List<(Int, Duration)> = [
  (0, 10s),
  (5, 9500ms),
  (10, 9s),
  (20, 8s),
  (50, 5s),
  (90, 1s),
]

fn empty_export() -> Script { Script { reports: export(0).reports[..3], end: 1s } }

test "a total that usually starts at 0 counts as no total, even after a restart" {
  with_each_size((desk, size) => {
    desk.learn(size, export(0), times: 3)
    power_loss()
    start([])
    desk.expect_numbers(size, export(0), true_of_export)

    var totals = List<Int>()
    desk.run(size, export(0), id => totals.push(desk.look(id).int_at("stages.1.total")))
    expect totals == [0, 0, 0, 900, 900, 900]
  })
}

test "a total of 0 is believed unless most earlier runs started with one" {
  with_each_size((desk, size) => {
    desk.learn(size, export(900), times: 3)
    desk.learn(size, export(0), times: each(0, 3))
    desk.expect_numbers(size, empty_export(), [(0, 1s), (50, 500ms), (99, 0s)])
  })
}

test "runs that had nothing to copy don't count for a job that has, but do for one that hasn't" {
  with_each_size((desk, size) => {
    desk.learn(size, empty_export(), times: 3)
    desk.learn(size, export(900), times: 2)
    if each(true, false) {
      desk.expect_numbers(size, export(900), true_of_export)
    } else {
      desk.expect_numbers(size, empty_export(), [(0, 1s), (50, 500ms), (99, 0s)])
    }
  })
}

test "a stage that has only ever been empty goes as one with no history" {
  with_each_size((desk, size) => {
    desk.learn(size, empty_export(), times: 3)
    desk.expect_numbers(size, export(900), [
      (0, 2s),
      (25, 1500ms),
      (50, 1s),
      (55, 8s),
      (72, 5s),
      (94, 1s),
    ])
  })
}

test "runs in which a stage was empty still count for its stalls, and in an estimate's runs" {
  with_each_size((desk, size) => {
    desk.learn(size, empty_export(), times: 3)
    id = desk.begin(size, [done("scan"), counting("copy", 0, 900)])
    expect desk.look(id).int_at("estimate.runs") == 3
    for (pause, is_stalled) in [(9s, "false"), (2s, "true")] {
      pass(pause)
      expect desk.look(id).json_at("stages.1.stalled") == is_stalled
    }
  })
}

// It reports each second, and takes `pace` seconds over each file.
fn files(total: Count, pace: Int) -> Script {
  Script {
    reports: List.filled_by(total * pace, i => (1s * i, [counting("files", i / pace, total)])),
    end: 1s * total * pace,
  }
}

test "reports between items don't move the finish of a job that's on schedule" {
  (total, pace) = each((1, 10), (3, 4))
  with_each_size((desk, size) => {
    script = files(total, pace)
    desk.learn(size, script, times: 3)
    for second, shown in desk.watch(size, script) {
      left = script.end - 1s * second
      expect left - 10ms <= shown.left <= left + 10ms
      expect shown.earliest <= left <= shown.latest
      expect shown.percent == 100 * (second / pace) / total
    }
  })
}

test "an item that takes too long moves the finish later" {
  with_each_size((desk, size) => {
    desk.learn(size, files(1, 10), times: 3)
    late = desk.watch(size, files(1, 21))[20]
    expect late.percent == 0 and late.left > 1s
  })
}

test "a slow item counts in full once it's done" {
  with_each_size((desk, size) => {
    desk.learn(size, files(3, 4), times: 3)
    expect 12_560ms <= desk.watch(size, files(3, 8))[8].left <= 12_580ms
  })
}

test "a stage with no counts goes by the clock, and is promised later in its last tenth" {
  with_each_size((desk, size) => {
    script = Script { reports: [0s, 5s, 9s, 9900ms].map(time => (time, [running("files")])) }
    desk.learn(size, script, times: 3)
    desk.expect_numbers(size, script, [(0, 10s), (50, 5s), (90, 1s), (90, 1100ms)])
  })
}

type Listing = oldest_first | newest_first | shuffled

// It does these parts for a second each, and announces each as it gets there.
fn parts(numbers: [Int], listing: Listing, suffix: Str = "") -> Script {
  var rng = random.new(1)
  reports = List.filled_by(numbers.size, i => {
    names = numbers[..=i].map(number => Name("part{number}{suffix}"))
    var stages = names[..i].map(name => done(name)) + [running(names[i])]
    match listing {
      :oldest_first => {}
      :newest_first => stages.reverse()
      :shuffled => rng.shuffle(edit stages)
    }

    (1s * i, stages)
  })

  Script { reports, end: 1s * numbers.size }
}

const ten_parts = [0, 1, 2, 3, 4, 5, 6, 7, 8, 9]

fn true_of_parts() -> List<(Int, Duration)> { List.filled_by(10, i => (10 * i, 10s - 1s * i)) }

test "parts that are announced one at a time are expected, in whatever order they're listed" {
  (listing, is_renamed) = (each(Listing.all), each(false, true))
  with_each_size((desk, size) => {
    scripts = ["a", "b", "c", "d"].map(run => {
      parts(ten_parts, listing, if is_renamed { run } else { "" })
    })

    for script in scripts[..3] { desk.learn(size, script) }
    desk.expect_numbers(size, scripts[3], true_of_parts())
  })
}

test "a long stage beside the parts may be listed before them or after" {
  is_first = each(true, false)
  with_each_size((desk, size) => {
    var script = parts(ten_parts, :oldest_first)
    for edit (_, stages) in script.reports {
      stages.insert(if is_first { 0 } else { stages.size }, running("upload"))
    }

    desk.learn(size, script, times: 3)
    desk.expect_numbers(size, script, true_of_parts())
  })
}

test "usual parts that the work has passed over are taken as skipped, however they're listed" {
  listing = each(Listing.all)
  with_each_size((desk, size) => {
    desk.learn(size, parts(ten_parts, listing), times: 3)
    desk.expect_numbers(size, parts([0, 5, 6, 7, 8, 9], listing), [
      (0, 10s),
      (16, 5s),
      (33, 4s),
      (50, 3s),
      (66, 2s),
      (83, 1s),
    ])
  })
}

// It does 100 rows, and gives these totals at its first two reports.
fn rows(first_total: Count, second_total: Count) -> Script {
  Script {
    reports: [
      (0s, [counting("rows", 0, first_total)]),
      (1s, [counting("rows", 10, second_total)]),
      (5s, [counting("rows", 50, 100)]),
      (9s, [counting("rows", 90, 100)]),
      (9900ms, [counting("rows", 100, 100)]),
    ],
  }
}

test "a total that's corrected downward counts as the first, in this run and in earlier ones" {
  // Where it's corrected to 50, it's still expected to double.
  corrected: Count = each(100, 50)
  earlier_guess: Count = each(corrected, 1_000)
  with_each_size((desk, size) => {
    desk.learn(size, rows(earlier_guess, corrected), times: 3)
    desk.expect_numbers(size, rows(1_000, corrected), [
      (0, 10s * 1_000 / corrected),
      (10, 9s),
      (50, 5s),
      (90, 1s),
      (99, 0s),
    ])
  })
}
