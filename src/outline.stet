// The terms in which claims say what a report, or success, may do to a tree of stages.
import ./report { Phase, Reported }
import ./stage { Stage }

// A tree as its worker has described it, and the clock that its stalls are judged by.
pub spec data Outline {
  name: Text,
  state: Phase = :waiting,
  done: Int = 0,
  total: Int? = none,
  changed_at: Moment = Moment.epoch(),
  longest_pause: Duration = 0s,
  was_left_waiting: Bool = false,
  stages: List<Outline> = [],
}

pub spec fn of(stage: Stage) -> Outline {
  Outline { ..without_substages(stage), stages: stage.stages.map(substage => of(substage)) }
}

pub spec fn without_substages(stage: Stage) -> Outline {
  tally = stage.tally
  Outline {
    name: stage.name,
    state: tally.state,
    done: tally.done,
    total: tally.total,
    changed_at: tally.changed_at,
    longest_pause: tally.longest_pause,
    was_left_waiting: tally.was_left_waiting,
  }
}

// How many stages an owner is shown.
pub spec fn Outline.size(self) -> Int { @stages.sum(substage => 1 + substage.size()) }

// Whether this has the same stages as `was`, and all are done. One that was still open has reached
// its total, and no other count has changed.
pub spec fn Outline.closes(self, was: Outline) -> Bool {
  @name == was.name
    and @state is :done
    and @total == was.total
    and @done
      == (if was.state is not :done and was.total is some(total) { total } else { was.done })
    and @stages.size == was.stages.size
    and every i, substage in @stages { substage.closes(was.stages[i]) }
}

// Whether the stages that are marked as left waiting are just those that were waiting in `was`.
pub spec fn Outline.marks_waiting(self, was: Outline) -> Bool {
  @was_left_waiting == (was.state is :waiting)
    and @stages.size == was.stages.size
    and every i, substage in @stages { substage.marks_waiting(was.stages[i]) }
}

// Whether this has just the names, states and counts that were sent, in the same order. All that it
// keeps from `was` is the counts and substages of a stage that's called done with none.
pub spec fn Outline.shows(self, sent: Reported, was: Outline) -> Bool {
  if is_just_done(sent) { return @name == sent.name and @closes(was) }
  @name == sent.name
    and @state == sent.state
    and @done == sent.done
    and @total == sent.total
    and @shows_substages(sent.stages, was)
}

pub spec fn Outline.shows_substages(self, sent: [Reported], was: Outline) -> Bool {
  @stages.size == sent.size
    and every i, each in sent { @stages[i].shows(each, was.substage(each.name)) }
}

spec fn is_just_done(sent: Reported) -> Bool {
  sent.state is :done and sent.done == 0 and sent.total is none and sent.stages.is_empty()
}

// A stage that hasn't been reported is waiting.
pub spec fn Outline.substage(self, name: Text) -> Outline {
  @stages.last_where(substage => substage.name == name) else Outline { name }
}

pub spec fn Outline.has_substage(self, name: Text) -> Bool {
  any it in @stages { it.name == name }
}

pub spec fn Outline.is_all_done(self) -> Bool {
  @state is :done and every substage in @stages { substage.is_all_done() }
}

// Whether a report changes this stage's state, counts or substages. Their order doesn't count.
pub spec fn Outline.is_changed_by(self, sent: Reported) -> Bool {
  if is_just_done(sent) { return not @is_all_done() }
  @state != sent.state or @done != sent.done or @total != sent.total or @has_news_in(sent.stages)
}

pub spec fn Outline.has_news_in(self, sent: [Reported]) -> Bool {
  @stages.size != sent.size or any each in sent { @is_news(each) }
}

pub spec fn Outline.is_news(self, substage: Reported) -> Bool {
  not @has_substage(substage.name) or @substage(substage.name).is_changed_by(substage)
}

// A change ends a stage's pause, and nothing else does. If it was running, that pause is on record.
pub spec fn Outline.keeps_time(self, was: Outline, has_changed: Bool, now: Moment) -> Bool {
  if not has_changed {
    return @changed_at == was.changed_at and @longest_pause == was.longest_pause
  }

  @changed_at == now
    and if was.state is :running {
      @longest_pause == max(was.longest_pause, max(now - was.changed_at, 0s))
    } else {
      @longest_pause >= was.longest_pause
    }
}

// Whether this stage and those under it kept time when they were closed.
pub spec fn Outline.times_closing(self, was: Outline, now: Moment) -> Bool {
  @keeps_time(was, not was.is_all_done(), now)
    and @stages.size == was.stages.size
    and every i, substage in @stages { substage.times_closing(was.stages[i], now) }
}

// The same for a report.
pub spec fn Outline.times(self, sent: Reported, was: Outline, now: Moment) -> Bool {
  if is_just_done(sent) { return @times_closing(was, now) }
  @keeps_time(was, was.is_changed_by(sent), now) and @times_substages(sent.stages, was, now)
}

pub spec fn Outline.times_substages(self, sent: [Reported], was: Outline, now: Moment) -> Bool {
  @stages.size == sent.size
    and every i, each in sent { @stages[i].times(each, was.substage(each.name), now) }
}

// The same for the whole job, which a report doesn't name.
pub spec fn Outline.times_report(self, sent: [Reported], was: Outline, now: Moment) -> Bool {
  is_as_begun = was.state is :running and was.done == 0 and was.total is none
  @keeps_time(was, not is_as_begun or was.has_news_in(sent), now)
    and @times_substages(sent, was, now)
}
