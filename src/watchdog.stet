// Takes runs back from machines that have gone silent.
import tasks
import server/rules
import ./runs
import ./state { database, State }

const max_silence = 2m
const check_interval = 5s

// Time that the server spent down isn't held against a machine, so one that hasn't called since
// `started` has been silent only since then.
fn is_lost(state: State, machine: Str, started: MonotonicTime, now: MonotonicTime) -> Bool {
  heard = state.machines.get(machine)?.heard else started
  state.runs.has(machine) and now - heard >= max_silence
}

pub fn watch() {
  started = Clock.monotonic()
  while tasks.sleep(check_interval) is :woke {
    now = Clock.monotonic()
    saved = database.state()
    for machine in saved.runs.all().keys().filter(name => is_lost(saved, name, started, now)) {
      requeue_if_lost(machine, started) catch e {
        Log.line("can't requeue the run of {machine} yet: {e}")
      }
    }
  }
}

fn requeue_if_lost(machine: Str, started: MonotonicTime) {
  database.change(rules.no_caller(), (state, tx) => {
    if end_if_lost(edit state, machine, started, Clock.monotonic()) {
      tx.log_after_commit("{machine} went silent, so its run has ended")
    }
  })
}

// It asks again, since the machine may have called while this change was waiting for its turn.
fn end_if_lost(
  edit state: State,
  machine: Str,
  started: MonotonicTime,
  now: MonotonicTime,
) -> Bool {
  spec silence = now - ((old state).machines.row(machine)?.heard else started)
  claim result == ((old state).runs.row(machine) is not none and silence >= 2m)
  claim if result { runs.is_ended(old state, state, machine) } else { identical(state, old state) }
  claim state.keeps_work_of(old state)

  if not is_lost(state, machine, started, now) { return false }
  runs.end(edit state, machine)
  true
}
