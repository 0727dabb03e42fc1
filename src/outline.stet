// The terms in which claims say what a report, or success, may do to a tree of stages.
import ./report { Phase, Reported }
import ./stage { Stage }

// A tree as its worker has described it, without the weights and limits that are worked out here.
pub spec data Outline {
  name: Text,
  state: Phase = :waiting,
  done: Int = 0,
  total: Int? = none,
  stages: List<Outline> = [],
}

pub spec fn of(stage: Stage) -> Outline {
  Outline { ..without_substages(stage), stages: stage.stages.map(substage => of(substage)) }
}

pub spec fn without_substages(stage: Stage) -> Outline {
  tally = stage.tally
  Outline { name: stage.name, state: tally.state, done: tally.done, total: tally.total }
}

// Whether this has the same stages as `was`, and all are done. One that was still open has reached
// its total, and no other count has changed.
pub spec fn Outline.closes(self, was: Outline) -> Bool {
  @name == was.name
    and @state is :done
    and @total == was.total
    and @done
      == (if was.state is not :done and was.total is some(total) { total } else { was.done })
    and @stages.size == was.stages.size
    and every i, substage in @stages { substage.closes(was.stages[i]) }
}

// Whether this has just the names, states and counts that were sent, in the same order. All that it
// keeps from `was` is the counts and substages of a stage that's called done with none.
pub spec fn Outline.shows(self, sent: Reported, was: Outline) -> Bool {
  if is_just_done(sent) { return @name == sent.name and @closes(was) }
  @name == sent.name
    and @state == sent.state
    and @done == sent.done
    and @total == sent.total
    and @shows_substages(sent.stages, was)
}

pub spec fn Outline.shows_substages(self, sent: [Reported], was: Outline) -> Bool {
  @stages.size == sent.size
    and every i, each in sent { @stages[i].shows(each, was.substage(each.name)) }
}

spec fn is_just_done(sent: Reported) -> Bool {
  sent.state is :done and sent.done == 0 and sent.total is none and sent.stages.is_empty()
}

// A stage that hasn't been reported is waiting.
pub spec fn Outline.substage(self, name: Text) -> Outline {
  @stages.last_where(substage => substage.name == name) else Outline { name }
}
