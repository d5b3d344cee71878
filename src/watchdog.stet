// Takes runs back from machines that have gone silent. That counts as a failure, since the scene
// may be what took the machine down.
import tasks
import server/rules
import ./calls { Calls }
import ./runs
import ./state { database, State }

const max_silence = 2m
const check_interval = 5s

// A machine that hasn't called since the server started has been silent only since then.
fn last_heard(state: State, machine: Str, started: MonotonicTime) -> MonotonicTime {
  state.machines.get(machine)?.heard else started
}

// Silence is counted in checks, so a time when the server was frozen counts as one at most.
pub fn watch() {
  claim before requeue_if_lost(machine, _, checked) {
    last Calls.excuses(machine, _, checked) returned false
  }

  started = Clock.monotonic()
  var checks: List<MonotonicTime> = [started]
  while tasks.sleep(check_interval) is :woke {
    checks.push(Clock.monotonic())
    if check_interval * (checks.size - 1) < max_silence { continue }

    cutoff = checks.remove(0)
    saved = database.state()
    silent = saved.runs.all().keys().filter(name => last_heard(saved, name, started) <= cutoff)
    for machine in silent {
      checked = Clock.monotonic()
      if Calls.excuses(machine, cutoff, checked) { continue }
      requeue_if_lost(machine, started, checked) catch e {
        Log.line("can't requeue the run of {machine} yet: {e}")
      }
    }
  }
}

fn requeue_if_lost(machine: Str, started: MonotonicTime, checked: MonotonicTime) {
  database.change(rules.no_caller(), (state, tx) => {
    if end_if_lost(edit state, machine, started, checked, Clock.monotonic()) {
      tx.log_after_commit("{machine} went silent, so its run has ended")
    }
  })
}

// It asks again, since the machine may have called while this change was waiting for its turn. That
// wait isn't silence, so it goes by the time of the check.
fn end_if_lost(
  edit state: State,
  machine: Str,
  started: MonotonicTime,
  checked: MonotonicTime,
  now: MonotonicTime,
) -> Bool {
  spec silence = checked - ((old state).machines.row(machine)?.heard else started)
  claim result == ((old state).runs.row(machine) is not none and silence >= 2m)
  claim if result {
    runs.is_given_up(old state, state, machine)
      and state.tallies_new_failures(old state, machine, now)
  } else {
    identical(state, old state)
  }

  claim state.keeps_work_of(old state)

  if not state.runs.has(machine) { return false }
  if checked - last_heard(state, machine, started) < max_silence { return false }
  _ = runs.give_up(edit state, machine, now)
  true
}
