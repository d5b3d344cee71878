// The life of a run: how it starts, takes in views and failures, and ends. A machine has at most
// one run. next_work.stet chooses what goes in it.
part run_terms

import ./eta
import ./next_work
import ./pace { Stopwatch }
import ./rejection { Rejection }
import ./state { FrameKey, Run, State }
import ./terms { FrameNumber, Name, RunId, ShotId, View }
import ./waiting

const rest = 60s  // How long a machine gets no work after its LEAVE gives some back.

// ## Starting a run

// Ends the machine's last run, and starts another unless the machine has to wait.
pub fn start_next(edit state: State, machine: Str, loaded: Name?, now: MonotonicTime) -> Run? {
  proved require state.machines.row(machine)?.last_call == now

  claim state.keeps_work_of(old state) and state.has_views_of(old state)
  claim if (old state).is_valid() { state.is_valid() and state.spares_others(old state, machine) }
  claim state.hands_out_in_order(old state)
  claim if succeeds and result is some(run) {
    state.runs.row(machine) == run and any key: FrameKey { state.is_out_with(machine, key) }
  }

  claim if (old state).is_valid() {
    succeeds and (result is not none or may_go_without(old state, machine, now))
  }

  claim counts_failure_of_next(old state, state, machine)
  claim state.tallies_new_failures(old state, machine, now)
  claim state.keeps_times_of(old state, machine)
  claim if is_resting(old state, machine, now) {
    state.runs.row(machine) is none and identical(state.machines, (old state).machines)
  }

  // Give the others a chance at a frame that it has failed, before it tries again.
  if give_up(edit state, machine, now) { return none }
  if state.machine(machine).rest_began is some(left) and now - left < rest { return none }

  match next_work.choose(state, machine, loaded, now) {
    :work(shot_id, turn) => {
      shot = state.shot(shot_id)
      last_run = state.machine(machine).stopwatch
      length = pace.run_length(last_run, shot.scene, state.show(shot.show).view_count)
      numbers = waiting.frames_of_shot(state, machine, turn, shot_id, length)

      stopwatch = Stopwatch { scene: shot.scene, started: now }
      state.edit_machine(machine, known => known.stopwatch = stopwatch)
      assign(edit state, machine, shot_id, numbers)
    }
    :wait(reserved_scene) => {
      state.edit_machine(machine, known => known.idle_with = reserved_scene)
      none
    }
  }
}

fn assign(edit state: State, machine: Str, shot: ShotId, numbers: List<FrameNumber>) -> Run {
  proved require every number in numbers {
    state.frames.row((shot, number))?.revision == state.frames.row((shot, numbers[0]))?.revision
      and state.may_give(machine, (shot, number))
  }

  claim state.keeps_work_of(old state) and state.has_views_of(old state)
  claim if (old state).is_valid() { state.is_valid() and state.spares_others(old state, machine) }
  claim state.runs.row(machine) == result and result.shot == shot and result.frames == numbers
  claim every key: FrameKey {
    if key.0 == shot and numbers.has(key.1) {
      (old state).is_waiting(key) and state.is_out_with(machine, key)
    } else {
      state.frames.row(key) == (old state).frames.row(key)
    }
  }

  id = state.next_run
  state.next_run = RunId(Int(id) + 1)
  mark(edit state, shot, numbers, id)

  run = Run { id, shot, revision: state.frame((shot, numbers[0])).revision, frames: numbers }
  state.runs.insert(machine, run)
  run
}

fn mark(edit state: State, shot: ShotId, numbers: [FrameNumber], id: RunId) {
  claim state.keeps_work_of(old state)
  claim every key: FrameKey {
    if key.0 == shot and numbers.has(key.1) {
      (old state).frames.row(key) is some(frame)
        and frame.is_waiting()
        and state.frames.row(key) == frame.with_run(id)
    } else {
      state.frames.row(key) == (old state).frames.row(key)
    }
  }

  for number in numbers { state.edit_frame((shot, number), frame => frame.assign(id)) }
}

// ## Working through a run

// Returns the run that a machine says it's working on. If it's overdue, it keeps only the frame
// that it has reached.
pub fn check_in(edit state: State, machine: Str, id: RunId, now: MonotonicTime) -> Run {
  claim state.keeps_work_of(old state)
  claim if (old state).is_valid() { state.is_valid() }
  claim state.keeps_times_of(old state, machine)
  claim succeeds == ((old state).runs.row(machine)?.id == id)
  claim if succeeds { (old state).runs.row(machine) == result }

  // It only takes frames back from this machine, and only those that it's too late for.
  claim every key: FrameKey {
    state.frames.row(key) == (old state).frames.row(key)
      or is_taken_as_overdue(old state, state, machine, key, now)
  }

  run = state.runs.get(machine) else fail Rejection.gone
  if run.id != id { fail Rejection.gone }

  // A run that began before the server did has its ten minutes from here.
  stopwatch = state.machine(machine).stopwatch else Stopwatch { scene: none, started: now }
  state.edit_machine(machine, known => known.stopwatch = stopwatch)

  if stopwatch.is_overdue(now) {
    left = frames_left(state, run)
    if left.first() is some(reached) {
      release(edit state, run, left.filter(number => number > reached))
    }
  }

  run
}

// Returns false if the frame has been taken from the run, so that the view doesn't count.
pub fn confirm(
  edit state: State,
  machine: Str,
  run: Run,
  number: FrameNumber,
  view: View,
  now: MonotonicTime,
) -> Bool {
  if not run.frames.has(number) { fail Rejection.outside }
  var frame = state.frame((run.shot, number))
  if view >= frame.view_count { fail Rejection.outside }

  is_new = frame.lacks(view)
  if not frame.confirm(run.id, run.revision, view) { return false }
  state.frames.put((run.shot, number), frame)
  if is_new {
    state.edit_machine(machine, known => {
      if edit known.stopwatch is some(stopwatch) { stopwatch.count_view(now) }
    })

    eta.count_view(edit state, now)
    state.tallies.remove((run.shot, machine))
  }

  true
}

// Takes one frame from the run, and counts it as failed. Returns false if it's ready, or has
// already been taken.
pub fn fail_frame(
  edit state: State,
  machine: Str,
  run: Run,
  number: FrameNumber,
  now: MonotonicTime,
) -> Bool {
  proved require state.runs.row(machine) == run

  claim state.keeps_work_of(old state) and state.has_views_of(old state)
  claim if (old state).is_valid() { state.is_valid() }
  claim state.tallies_new_failures(old state, machine, now)
  claim succeeds == run.frames.has(number)
  claim if succeeds {
    result == (old state).is_out_with(machine, (run.shot, number))
  }

  claim every key: FrameKey {
    if key.1 == number and (old state).is_out_with(machine, key) {
      has_fail_added(old state, state, machine, key)
    } else {
      state.frames.row(key) == (old state).frames.row(key)
    }
  }

  if not run.frames.has(number) { fail Rejection.outside }
  if not frames_left(state, run).has(number) { return false }

  var frame = state.frame((run.shot, number))
  earlier = frame.failures.size
  frame.release(run.id)
  frame.add_failures_of_fail(machine)
  state.add_to_tally(machine, run.shot, frame.failures.size - earlier, now)
  state.frames.put((run.shot, number), frame)
  true
}

// Returns the frames that the run still has, and that still need a view.
pub fn frames_left(state: State, run: Run) -> List<FrameNumber> {
  claim every number: FrameNumber {
    result.has(number)
      == (run.frames.has(number)
        and state.frames.row((run.shot, number)) is some(frame)
        and frame.run == run.id
        and not frame.is_ready())
  }

  run.frames.filter(number => {
    frame = state.frame((run.shot, number))
    frame.run == run.id and not frame.is_ready()
  })
}

// ## Ending a run

// Ends the machine's run, and gives its first unfinished frame a failure. Returns whether there was
// such a frame.
pub fn give_up(edit state: State, machine: Str, now: MonotonicTime) -> Bool {
  claim state.keeps_work_of(old state) and state.has_views_of(old state)
  claim if (old state).is_valid() { state.is_valid() }

  claim is_given_up(old state, state, machine)
  claim state.tallies_new_failures(old state, machine, now)
  claim result == any key: FrameKey { (old state).is_out_with(machine, key) }

  run = state.runs.get(machine) else return false
  unfinished = frames_left(state, run)
  end(edit state, machine)

  first = unfinished.min() else return false
  state.edit_frame((run.shot, first), frame => frame.add_failure(machine))
  state.add_to_tally(machine, run.shot, 1, now)
  true
}

// Takes back the machine's run, which has to be the one that's named, if any is.
pub fn recall(edit state: State, machine: Str, named: RunId?, now: MonotonicTime) {
  if named is some(id) and state.runs.get(machine)?.id != id { fail Rejection.gone }
  if not state.runs.has(machine) { fail Rejection.missing }
  _ = give_up(edit state, machine, now)
}

// A machine that gives back work may be sick, so it rests while the others take that work.
pub fn leave(edit state: State, machine: Str, now: MonotonicTime) {
  claim state.keeps_work_of(old state)
  claim if (old state).is_valid() { state.is_valid() }
  claim is_ended(old state, state, machine)

  if state.runs.get(machine) is some(run) and not frames_left(state, run).is_empty() {
    state.edit_machine(machine, known => known.rest_began = now)
  }

  end(edit state, machine)
}

// Puts what the machine hasn't confirmed back in the queue.
pub fn end(edit state: State, machine: Str) {
  claim state.keeps_work_of(old state)
  claim if (old state).is_valid() { state.is_valid() }

  claim is_ended(old state, state, machine)

  run = state.runs.get(machine) else return
  release(edit state, run, frames_left(state, run))
  state.runs.remove(machine)
}

fn release(edit state: State, run: Run, numbers: [FrameNumber]) {
  claim state.keeps_work_of(old state)
  claim every key: FrameKey {
    if key.0 == run.shot
        and numbers.has(key.1)
        and (old state).frames.row(key) is some(frame)
        and frame.run == run.id {
      state.frames.row(key) == frame.with_run(none)
    } else {
      state.frames.row(key) == (old state).frames.row(key)
    }
  }

  for number in numbers {
    state.edit_frame((run.shot, number), frame => frame.release(run.id))
  }
}
