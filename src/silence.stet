// Decides when a machine loses its run (rule 12 in NOTES.md).
//
// A machine is *heard* when it gets the reply to a command that was accepted, or that couldn't be
// saved. A report or a refusal doesn't count. Every five seconds there's a check, and a machine
// loses its run at the first one where all of these are true:
//
// 1. It hasn't been heard for the last two minutes' worth of checks. Checks are counted, and not
//    seconds, so that a server that was frozen or down doesn't blame its machines.
// 2. It has no Excuse. A call that's still waiting may yet be accepted, so the run is kept for it.
// 3. None of its calls was carried out while the change that ends the run waited for its turn.
//
// Losing a run counts as a failure, since the scene may be what took the machine down.
import error
import tasks
import server/rules
import ./rejection { Rejection }
import ./runs
import ./state { database, State }

const max_silence = 2m
const check_interval = 5s
const long_wait = 5s  // A call that has waited this long is being held up by the server.

// ## Hearing from a machine

// This can't be in the State, since a call has to be seen before its change gets a turn, and even
// if that change can't be saved.
pub shared port Calls = CallLog { begin, end, hear, may_keep_run }

default Calls = CallLog {}

type CallLog { by_machine: Map<Text, Contact> = Map() }

type Contact {
  heard: MonotonicTime? = none,
  waiting: List<MonotonicTime> = [],  // When each call began that has no reply yet.
  excuse: Excuse? = none,             // The one that it had at the last check since it was heard.
}

// A call is waiting until this is dropped.
pub unique type Call { machine: Text, began: MonotonicTime } cleanup Calls.end(machine, began)

// Carries out a machine's command, which counts as waiting until it has its answer.
pub fn Call.answer(self, carry_out: fn() -> Text fails Rejection | error.Error) -> Text {
  reply = carry_out() catch error.Error(unsaved) {
    Calls.hear(@machine, Clock.monotonic())
    fail unsaved
  }

  Calls.hear(@machine, Clock.monotonic())
  reply
}

// A connection holds its replies back while more requests have arrived, and that wait isn't silence
// either. So once it holds one that breaks the silence, the machine is heard again with each later
// reply, until they've all gone out.
pub type Outbox { owes_reply: Bool = false }

pub fn Outbox.new() -> Outbox { Outbox {} }

pub fn Outbox.note_reply(edit self, machine: Str, breaks_silence: Bool, is_held_back: Bool) {
  if not breaks_silence and not @owes_reply { return }
  Calls.hear(machine, Clock.monotonic())
  @owes_reply = is_held_back
}

fn CallLog.begin(edit self, machine: Str, now: MonotonicTime) -> Call {
  @by_machine.get_or_insert(machine, Contact {}).waiting.push(now)
  Call { machine, began: now }
}

fn CallLog.end(edit self, machine: Str, began: MonotonicTime) {
  edit contact = @by_machine.get_or_insert(machine, Contact {})
  if contact.waiting.find(began) is some(at) { _ = contact.waiting.swap_remove(at) }
}

fn CallLog.hear(edit self, machine: Str, now: MonotonicTime) {
  edit contact = @by_machine.get_or_insert(machine, Contact {})
  contact.heard = now
  contact.excuse = none
}

// ## Checking on each machine

pub fn watch() {
  claim before requeue_if_lost(machine, _, checked) {
    last Calls.may_keep_run(machine, _, checked) returned false
  }

  started = Clock.monotonic()
  var checks: List<MonotonicTime> = [started]
  while tasks.sleep(check_interval) is :woke {
    checks.push(Clock.monotonic())
    if check_interval * (checks.size - 1) < max_silence { continue }

    cutoff = checks.remove(0)
    for machine in database.state().runs.all().keys() {
      checked = Clock.monotonic()
      if Calls.may_keep_run(machine, cutoff, checked) { continue }
      requeue_if_lost(machine, started, checked) catch e {
        Log.line("can't requeue the run of {machine} yet: {e}")
      }
    }
  }
}

// Whether the machine has been heard since the cutoff, or else has an excuse at this check.
fn CallLog.may_keep_run(
  edit self,
  machine: Str,
  cutoff: MonotonicTime,
  now: MonotonicTime,
) -> Bool {
  // A recent reply always keeps its run, and so does a call that the server is holding up.
  claim if (old @by_machine).get(machine) is some(contact) {
    if (contact.heard is some(time) and time > cutoff)
        or any began in contact.waiting { now - began >= 5s } {
      result
    }
  }

  edit contact = @by_machine.get(machine) else return false
  if contact.heard is some(time) and time > cutoff { return true }

  is_held_up = contact.waiting.any(began => now - began >= long_wait)
  contact.excuse = next_excuse(is_held_up, not contact.waiting.is_empty(), contact.excuse)
  contact.excuse is not none
}

// Only its reply shows whether a call breaks the silence, so the machine keeps its run until then.
// But a stream of calls that are promptly refused mustn't keep it for good.
type Excuse =
  | held_up      // It's waiting on the server.
  | was_held_up  // That call was refused, and it gets one check for any that it sent behind it.
  | calling      // It has only just called, and gets one check for that.

table next_excuse(is_held_up: Bool, is_waiting: Bool, last: Excuse?) -> Excuse? {
  true | _    | _                    => :held_up
  _    | _    | :held_up             => :was_held_up
  _    | true | none or :was_held_up => :calling
  _    | _    | _                    => none
}

// ## Ending the run

fn requeue_if_lost(machine: Str, started: MonotonicTime, checked: MonotonicTime) {
  database.change(rules.no_caller(), (state, tx) => {
    if end_if_lost(edit state, machine, started, checked, Clock.monotonic()) {
      tx.log_after_commit("{machine} went silent, so its run has ended")
    }
  })
}

// A call that's just ahead of this change has been carried out, but won't be heard until it's on
// disk, so only the State knows of it. This change's own wait isn't silence, so it goes by the time
// of the check.
fn end_if_lost(
  edit state: State,
  machine: Str,
  started: MonotonicTime,
  checked: MonotonicTime,
  now: MonotonicTime,
) -> Bool {
  spec silence = checked - ((old state).machines.row(machine)?.last_call else started)
  claim result == ((old state).runs.row(machine) is not none and silence >= 2m)
  claim if result {
    runs.is_given_up(old state, state, machine)
      and state.tallies_new_failures(old state, machine, now)
  } else {
    identical(state, old state)
  }

  claim state.keeps_work_of(old state)

  if not state.runs.has(machine) { return false }
  last_call = state.machines.get(machine)?.last_call else started
  if checked - last_call < max_silence { return false }
  _ = runs.give_up(edit state, machine, now)
  true
}
