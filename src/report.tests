import ./runs { counting, done, running, waiting }

fn is_valid(stages: List<Reported>) -> Bool {
  validate(stages) catch error.Error { status: 400, .. } { return false }
  true
}

fn nested(levels: Int) -> List<Reported> {
  if levels == 0 { [] } else { [running("a", nested(levels - 1))] }
}

test "stages that contradict themselves are refused" {
  expect is_valid([done("a"), running("b", [counting("a", 5, 5), counting("b", 9, none)])])
  expect not is_valid([done("a"), waiting("a")])
  expect not is_valid([running("a", [counting("b", 6, 5)])])
  expect not is_valid([Reported { ..waiting("a"), done: 1 }])
  expect not is_valid([Reported { ..waiting("a"), stages: [running("b")] }])
  expect not is_valid([Reported { ..done("a"), stages: [waiting("b")] }])
  expect not is_valid([Reported { ..counting("a", 1, 2), stages: [running("b")] }])
}

test "a report may have 500 stages, nested 8 deep" {
  expect is_valid(nested(8)) and not is_valid(nested(9))
  expect is_valid([running("a", List.filled_by(499, i => waiting("{i}")))])
  expect not is_valid([running("a", List.filled_by(500, i => waiting("{i}")))])
}
