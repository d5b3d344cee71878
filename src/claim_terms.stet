// The terms that claims use for the queue's rows, and for how they change. None of this runs.
part of state

// ## Rows

pub spec fn State.is_named(self, id: ShotId, show: Name, name: Name) -> Bool {
  @shots.row(id) is some(shot) and shot.show == show and shot.name == name
}

// The part that a request means, if the show has it.
pub spec fn State.part_meant(self, show: Name, asked: Span?) -> Span? {
  length = (try @shows.row(show)).length
  part = asked else return Span { first: 0, last: length - 1 }
  if part.last < length { part } else { none }
}

// The level that a show gives a frame number, whether or not a shot has it.
pub spec fn State.level_in(self, show: Name, number: FrameNumber) -> Level {
  if @levels.row(show) is some(levels) { levels.level_of(number) } else { 5 }
}

pub spec fn State.is_in_part(self, key: FrameKey, show: Name, part: Span) -> Bool {
  @shots.row(key.0)?.show == show and part.has(key.1)
}

spec fn Shot.has_any(self, show: Name, span: Span) -> Bool {
  @show == show and @span.first <= span.last and span.first <= @span.last
}

// Whether the frame is unfinished, and in that machine's run.
pub spec fn State.is_out_with(self, machine: Str, key: FrameKey) -> Bool {
  (some(run), some(frame)) = (@runs.row(machine), @frames.row(key)) else return false
  frame.run == run.id and key.0 == run.shot and run.frames.has(key.1) and not frame.is_ready()
}

// Whether the machine's run has an unfinished frame before this one.
pub spec fn State.has_earlier_frame(self, machine: Str, key: FrameKey) -> Bool {
  any earlier: FrameNumber { earlier < key.1 and @is_out_with(machine, (key.0, earlier)) }
}

pub spec fn State.is_waiting(self, key: FrameKey) -> Bool {
  @frames.row(key) is some(frame) and frame.is_waiting()
}

pub spec fn State.is_paused(self, key: FrameKey) -> Bool {
  @frames.row(key) is some(frame) and frame.is_paused()
}

// Whether the frame is waiting, and that machine may be given it.
pub spec fn State.may_give(self, machine: Str, key: FrameKey) -> Bool {
  @frames.row(key) is some(frame) and frame.is_waiting() and not frame.bars(machine)
}

pub spec fn State.may_give_in(self, turn: Turn, machine: Str, key: FrameKey) -> Bool {
  @may_give(machine, key) and @turn_of(key) == turn
}

pub spec fn State.level_of(self, key: FrameKey) -> Level { @frames.row(key)?.level else 0 }

pub spec fn State.turn_of(self, key: FrameKey) -> Turn { passes.turn_of(@level_of(key), key.1) }

// Whether the frame should go to that machine before the other. That goes by level, then by whether
// it puts off their shots, and then by spacing.
pub spec fn State.outranks(
  self,
  key: FrameKey,
  other: FrameKey,
  machine: Str,
  now: MonotonicTime,
) -> Bool {
  if @level_of(key) != @level_of(other) { return @level_of(key) > @level_of(other) }
  if @is_put_off(machine, key.0, now) != @is_put_off(machine, other.0, now) {
    return @is_put_off(machine, other.0, now)
  }

  passes.pass_of(key.1) < passes.pass_of(other.1)
}

pub spec fn State.is_put_off(self, machine: Str, shot: ShotId, now: MonotonicTime) -> Bool {
  @tallies.row((shot, machine)) is some(tally) and tally.failures >= 10 and now - tally.latest < 30m
}

pub spec fn State.has_failure(self, key: FrameKey) -> Bool {
  @frames.row(key) is some(frame) and not frame.failures.is_empty()
}

pub spec fn State.lacks(self, key: FrameKey, view: View) -> Bool {
  @frames.row(key) is some(frame) and frame.lacks(view)
}

// ## Changes

// Whether each frame that has gone to a run since `before` wasn't paused and could be given to its
// machine, and no frame that could still be given to that machine outranked it at the time of its
// call.
pub spec fn State.hands_out_in_order(self, before: State) -> Bool {
  every key: FrameKey {
    if @frames.row(key)?.run is some(id) and before.frames.row(key)?.run != id {
      before.level_of(key) != 0 and any machine: Text {
        @is_out_with(machine, key)
          and before.may_give(machine, key)
          and @machines.row(machine) is some(caller)
          and every other: FrameKey {
            not @may_give(machine, other) or not @outranks(other, key, machine, caller.last_call)
          }
      }
    }
  }
}

pub spec fn State.has_views_of(self, before: State) -> Bool {
  every key: FrameKey {
    every view in 0..terms.max_views { @lacks(key, view) == before.lacks(key, view) }
  }
}

pub spec fn State.has_failures_of(self, before: State, key: FrameKey) -> Bool {
  @frames.row(key)?.failures == before.frames.row(key)?.failures
}

spec fn State.failures_since(self, before: State, key: FrameKey) -> Int {
  (@frames.row(key)?.failures.size else 0) - (before.frames.row(key)?.failures.size else 0)
}

// Whether the failures that a frame has gained are added to the machine's tally for its shot, as of
// now, and no other tally has changed.
pub spec fn State.tallies_new_failures(
  self,
  before: State,
  machine: Str,
  now: MonotonicTime,
) -> Bool {
  (every key: FrameKey {
    if @failures_since(before, key) > 0 {
      earlier = before.tallies.row((key.0, machine))?.failures else 0
      @tallies.row((key.0, machine)) is some(tally)
        and tally.failures == earlier + @failures_since(before, key)
        and tally.latest == now
    }
  })
    and every at: (ShotId, Text) {
      @tallies.row(at) == before.tallies.row(at)
        or (at.1 == machine
          and any key: FrameKey { key.0 == at.0 and @failures_since(before, key) > 0 })
    }
}

// Whether that shot's tallies are gone, and the others are as they were.
pub spec fn State.clears_tallies_of(self, before: State, show: Name, name: Name) -> Bool {
  every at: (ShotId, Text) {
    @tallies.row(at)
      == if before.is_named(at.0, show, name) { none } else { before.tallies.row(at) }
  }
}

// Whether nothing that's known of any machine has changed, but this one's stopwatch and idleness.
pub spec fn State.keeps_times_of(self, before: State, machine: Str) -> Bool {
  @machines.differs_only_at(before.machines, machine)
    and @machines.row(machine)?.last_call == before.machines.row(machine)?.last_call
    and @machines.row(machine)?.rest_began == before.machines.row(machine)?.rest_began
}

// Whether every other machine has the same run as before, and its frames are untouched.
pub spec fn State.spares_others(self, before: State, machine: Str) -> Bool {
  every other: Text {
    other == machine
      or (@runs.row(other) == before.runs.row(other) and every key: FrameKey {
        not before.is_out_with(other, key) or @frames.row(key) == before.frames.row(key)
      })
  }
}

// Whether the same shows, levels, shots and frames exist as before, and each frame is at the same
// revision and level, and has every view that it had.
pub spec fn State.keeps_work_of(self, before: State) -> Bool {
  identical(@shows, before.shows)
    and identical(@levels, before.levels)
    and identical(@shots, before.shots)
    and every key: FrameKey {
      @frames.row(key)?.revision == before.frames.row(key)?.revision
        and @frames.row(key)?.view_count == before.frames.row(key)?.view_count
        and @frames.row(key)?.level == before.frames.row(key)?.level
        and keeps_views(before.frames.row(key), @frames.row(key))
    }
}
