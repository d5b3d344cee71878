// Hands frames out to machines, and takes their views in. A machine has at most one run.
import ./rejection { Rejection }
import ./state { Machine, Run, State }
import ./terms { FrameNumber, RunId, View }

pub fn hear_from(edit state: State, machine: Str, now: MonotonicTime) {
  state.machines.put(machine, Machine { heard: now })
}

// Ends the machine's last run, and starts another unless there's nothing for it to do.
pub fn start_next(edit state: State, machine: Str) -> Run? {
  end(edit state, machine)
  (pass, shot) = try state.first_waiting()
  numbers = state.waiting_frames(pass, shot, 1)

  id = state.next_run
  state.next_run = RunId(Int(id) + 1)
  for number in numbers { state.edit_frame((shot, number), frame => frame.assign(id)) }

  run = Run { id, shot, revision: state.frame((shot, numbers[0])).revision, frames: numbers }
  state.runs.insert(machine, run)
  run
}

// Puts what the machine hasn't confirmed back in the queue.
pub fn end(edit state: State, machine: Str) {
  run = state.runs.get(machine) else return
  for number in frames_left(state, run) {
    state.edit_frame((run.shot, number), frame => frame.release(run.id))
  }

  state.runs.remove(machine)
}

pub fn held_by(state: State, machine: Str, id: RunId) -> Run {
  run = state.runs.get(machine) else fail Rejection.gone
  if run.id != id { fail Rejection.gone }
  run
}

// Returns false if the frame has been taken from the run, so that the view doesn't count.
pub fn confirm(edit state: State, run: Run, number: FrameNumber, view: View) -> Bool {
  if not run.frames.has(number) { fail Rejection.outside }
  var frame = state.frame((run.shot, number))
  if view >= frame.view_count { fail Rejection.outside }
  if not frame.confirm(run.id, run.revision, view) { return false }
  state.frames.put((run.shot, number), frame)
  true
}

// Returns the frames that the run still has, and that still need a view.
pub fn frames_left(state: State, run: Run) -> List<FrameNumber> {
  run.frames.filter(number => {
    frame = state.frame((run.shot, number))
    frame.run == run.id and not frame.is_ready()
  })
}
