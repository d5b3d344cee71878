// The terms that claims use for what happens to a run. None of this runs.
part of runs

// ## Starting

// A NEXT gives up a run that has an unfinished frame, and otherwise changes no frame's failures.
pub spec fn counts_failure_of_next(before: State, after: State, machine: Str) -> Bool {
  if any key: FrameKey { before.is_out_with(machine, key) } {
    is_given_up(before, after, machine)
  } else {
    every key: FrameKey { after.has_failures_of(before, key) }
  }
}

// A machine is only told to wait if it's giving up a frame or resting, or if there's no work to be
// had.
pub spec fn may_go_without(state: State, machine: Str, now: MonotonicTime) -> Bool {
  (any key: FrameKey { state.is_out_with(machine, key) })
    or is_resting(state, machine, now)
    or next_work.has_no_work(state, machine, now)
}

pub spec fn is_resting(state: State, machine: Str, now: MonotonicTime) -> Bool {
  state.machines.row(machine)?.rest_began is some(left) and now - left < 60s
}

// ## Losing a frame

// Whether the machine's run is ten minutes old, and has an unfinished frame before this one.
pub spec fn is_too_late_for(state: State, machine: Str, key: FrameKey, now: MonotonicTime) -> Bool {
  state.machines.row(machine)?.stopwatch is some(stopwatch)
    and now - stopwatch.started >= 10m
    and state.has_earlier_frame(machine, key)
}

// Whether the machine had the frame but was too late for it, and it has only been taken back.
pub spec fn is_taken_as_overdue(
  before: State,
  after: State,
  machine: Str,
  key: FrameKey,
  now: MonotonicTime,
) -> Bool {
  is_too_late_for(before, machine, key, now)
    and before.is_out_with(machine, key)
    and before.frames.row(key) is some(frame)
    and after.frames.row(key) == frame.with_run(none)
}

// Whether the frame has left its run with the failures of a FAIL, and can't go to that machine.
pub spec fn has_fail_added(before: State, after: State, machine: Str, key: FrameKey) -> Bool {
  before.frames.row(key) is some(was)
    and after.frames.row(key) is some(now)
    and now.has_fail_added(was.with_run(none), machine)
    and not after.may_give(machine, key)
}

// ## Ending

// Whether the machine now has no run, its unfinished frames are waiting with the views that they
// had, and no other run or frame is touched.
pub spec fn is_ended(before: State, after: State, machine: Str) -> Bool {
  after.runs.row(machine) is none
    and after.runs.differs_only_at(before.runs, machine)
    and every key: FrameKey {
      if before.frames.row(key) is some(frame) and before.is_out_with(machine, key) {
        after.frames.row(key) == frame.with_run(none)
      } else {
        after.frames.row(key) == before.frames.row(key)
      }
    }
}

// Whether the run has ended as in `is_ended`, except that its first unfinished frame has one more
// failure, under the machine's name.
pub spec fn is_given_up(before: State, after: State, machine: Str) -> Bool {
  after.runs.row(machine) is none
    and after.runs.differs_only_at(before.runs, machine)
    and every key: FrameKey {
      if before.frames.row(key) is some(was) and before.is_out_with(machine, key) {
        after.frames.row(key) is some(now)
          and if before.has_earlier_frame(machine, key) {
            now == was.with_run(none)
          } else {
            now.is_failed_once_more(was.with_run(none), machine)
          }
      } else {
        after.frames.row(key) == before.frames.row(key)
      }
    }
}
