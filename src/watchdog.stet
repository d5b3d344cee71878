// Takes runs back from machines that have gone silent. That counts as a failure, since the scene
// may be what took the machine down.
import tasks
import server/rules
import ./runs
import ./state { database, State }

const max_silence = 2m
const check_interval = 5s

// When each machine last made a call that couldn't be saved. This can't be in the State, since a
// full disk also undoes the changes beside the one that it fails, even if they write nothing.
pub shared port FailedCalls = CallTimes { note, has_call_after }

default FailedCalls = CallTimes {}

type CallTimes { latest: Map<Text, MonotonicTime> = Map() }

fn CallTimes.note(edit self, machine: Str, now: MonotonicTime) { @latest[machine] = now }

fn CallTimes.has_call_after(self, machine: Str, cutoff: MonotonicTime) -> Bool {
  @latest.get(machine) is some(time) and time > cutoff
}

// A machine that hasn't called since the server started has been silent only since then.
fn last_heard(state: State, machine: Str, started: MonotonicTime) -> MonotonicTime {
  state.machines.get(machine)?.heard else started
}

// Silence is counted in checks, so a time when the server was frozen counts as one at most.
pub fn watch() {
  started = Clock.monotonic()
  var checks: List<MonotonicTime> = [started]
  while tasks.sleep(check_interval) is :woke {
    checks.push(Clock.monotonic())
    if check_interval * (checks.size - 1) < max_silence { continue }

    cutoff = checks.remove(0)
    saved = database.state()
    silent = saved.runs.all().keys().filter(name => last_heard(saved, name, started) <= cutoff)
    for machine in silent {
      if FailedCalls.has_call_after(machine, cutoff) { continue }
      requeue_if_lost(machine, started) catch e {
        Log.line("can't requeue the run of {machine} yet: {e}")
      }
    }
  }
}

fn requeue_if_lost(machine: Str, started: MonotonicTime) {
  database.change(rules.no_caller(), (state, tx) => {
    if end_if_lost(edit state, machine, started, Clock.monotonic()) {
      tx.log_after_commit("{machine} went silent, so its run has ended")
    }
  })
}

// It asks again, since the machine may have called while this change was waiting for its turn.
fn end_if_lost(
  edit state: State,
  machine: Str,
  started: MonotonicTime,
  now: MonotonicTime,
) -> Bool {
  spec silence = now - ((old state).machines.row(machine)?.heard else started)
  claim result == ((old state).runs.row(machine) is not none and silence >= 2m)
  claim if result {
    runs.is_given_up(old state, state, machine)
  } else {
    identical(state, old state)
  }

  claim state.keeps_work_of(old state)

  if not state.runs.has(machine) { return false }
  if now - last_heard(state, machine, started) < max_silence { return false }
  _ = runs.give_up(edit state, machine, now)
  true
}
