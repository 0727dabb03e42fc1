// Predicts the substages that a run has yet to report. Without them, a worker that only announces
// each stage as it gets there would seem nearly finished at the end of its first.
import ./lessons { Past }
import ./stage { Stage }

// The unnamed ones have other names in each run, as files may.
pub data Upcoming { names: List<Text> = [], unnamed: Int = 0 }

// The substages that most earlier runs discovered later than the point that this one has reached.
// `earlier` is the stage's history, and `by_name` has the substages in it.
pub fn substages(stage: Stage, earlier: [Past], by_name: Map<Text, List<Past>>) -> Upcoming {
  if stage.tally.state is :done or earlier.is_empty() { return Upcoming {} }

  var places = Map<Text, Size>()
  for place, substage in stage.stages { places[substage.name] = place }

  majority = earlier.size / 2 + 1
  usual_runs = max(majority, 2)  // One run alone doesn't show that a name comes back.
  to_come = earlier.map(then => {
    still_to_discover(
      stage,
      match_by_name(stage, places, then.stage),
      name => (by_name.get(name)?.size else 0) >= usual_runs,
    )
  })

  var votes = Map<Text, Int>()
  for names in to_come {
    for name in names { votes.increment(name) }
  }

  votes.retain((_, count) => count >= majority)
  unnamed_counts = to_come.map(names => names.count(name => not votes.has(name)))
  Upcoming { names: votes.keys(), unnamed: highest_reached(unnamed_counts, majority) }
}

// The highest number that at least this many of the runs' counts reach. In rising order, that's the
// first of the last `runs` counts.
fn highest_reached(counts: [Int], runs: Int) -> Int { counts.sorted()[counts.size - runs] }

expect highest_reached([7, 0, 3, 9, 2], 3) == 3 and highest_reached([7, 0, 3, 9], 3) == 3

// An earlier run's substages, split by whether this run has one of the same name.
data Matching { shared: List<Shared> = [], missing: List<Missing> = [] }
data Shared { ours: read Stage, their_turn: Int? }
data Missing { name: Str, turn: Int, is_discovered: Bool }

// Where a stage that hasn't begun comes among its siblings.
const after_all_turns = Int.max_value()

// `places` has the position of each of `stage`'s substages.
fn match_by_name(stage: Stage, places: Map<Text, Size>, then: Stage) -> Matching {
  from stage, then

  var matching = Matching {}
  for their_place, theirs in then.stages {
    turn = saved_turn(theirs, their_place)
    if places.get(theirs.name) is some(place) {
      matching.shared.push(Shared { ours: stage.stages[place], their_turn: turn })
    } else {
      matching.missing.push(Missing {
        name: theirs.name,
        turn: turn else after_all_turns,
        is_discovered: theirs.is_discovered,
      })
    }
  }

  matching
}

// When a substage of an earlier run began, if it did. Earlier releases saved only the list's order.
fn saved_turn(substage: Stage, place: Size) -> Int? {
  substage.turn else if substage.tally.was_left_waiting { none } else { place }
}

// The names of the substages that one earlier run discovered, and that this run has neither
// reported, passed over nor renamed.
fn still_to_discover(
  stage: Stage,
  take matching: Matching,
  is_usual: fn(Str) -> Bool,
) -> List<Text> {
  reached = point_reached(matching.shared)
  var not_passed = take matching.missing
  not_passed.retain(theirs => theirs.turn >= reached.their_turn)
  not_passed.sort_by(theirs => theirs.order())

  // From that point on, each substage that only this run has is taken for the next missing one
  // under a new name. A usual name isn't expected to change.
  var new_names = stage.stages.count(ours => reached.is_ahead(ours))
    - matching.shared.count(both => reached.is_ahead(both.ours))
  var names = List<Text>()
  for theirs in not_passed {
    if new_names > 0 and not is_usual(theirs.name) {
      new_names -= 1
    } else if theirs.is_discovered {
      names.push(theirs.name)
    }
  }

  names
}

// Missing substages come in the order that they began. On a tie, those that were planned come
// before those that were discovered, and then it's by name, so a list's order never decides.
fn Missing.order(self) -> (Int, Bool, Str) { (@turn, @is_discovered, @name) }

// How far this run has got: the latest turn, in each run, of the substages that both have begun.
data Point { our_turn: Int = 0, their_turn: Int = 0 }

fn point_reached(shared: [Shared]) -> Point {
  var point = Point {}
  for both in shared {
    if both.ours.tally.state is :waiting { continue }
    (some(ours), some(theirs)) = (both.ours.turn, both.their_turn) else continue
    point = Point { our_turn: max(point.our_turn, ours), their_turn: max(point.their_turn, theirs) }
  }

  point
}

// Whether a substage of this run began at this point, or later, or has yet to.
fn Point.is_ahead(self, ours: Stage) -> Bool { (ours.turn else after_all_turns) >= @our_turn }
