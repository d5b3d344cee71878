// Follows each machine's calls from their arrival to their reply, so that waiting on the server
// isn't taken for silence. This can't be in the State, since a call has to be seen before its
// change gets a turn, and even if that change can't be saved.

const long_wait = 5s  // A call that has waited this long is being held up by the server.

pub shared port Calls = Callers { begin, end, break_silence, excuses }

default Calls = Callers {}

// A call is waiting until this is dropped.
pub unique type Call { machine: Text, began: MonotonicTime } cleanup Calls.end(machine, began)

// Notes that the call is getting a reply that breaks its machine's silence.
pub fn Call.break_silence(self) { Calls.break_silence(@machine, Clock.monotonic()) }

type Callers { by_name: Map<Text, Caller> = Map() }

type Caller {
  waiting: List<MonotonicTime> = [],  // When each call began that has no reply yet.
  answered: MonotonicTime? = none,    // When a reply last broke its silence.
  excuse: Excuse? = none,             // The one that it had at the last check since then.
}

fn Callers.begin(edit self, machine: Str, now: MonotonicTime) -> Call {
  @by_name.get_or_insert(machine, Caller {}).waiting.push(now)
  Call { machine, began: now }
}

fn Callers.end(edit self, machine: Str, began: MonotonicTime) {
  edit caller = @by_name.get_or_insert(machine, Caller {})
  if caller.waiting.find(began) is some(at) { _ = caller.waiting.swap_remove(at) }
}

fn Callers.break_silence(edit self, machine: Str, now: MonotonicTime) {
  edit caller = @by_name.get_or_insert(machine, Caller {})
  caller.answered = now
  caller.excuse = none
}

// Whether a machine keeps its run at this check, though no call has been saved since the cutoff.
fn Callers.excuses(edit self, machine: Str, cutoff: MonotonicTime, now: MonotonicTime) -> Bool {
  // A recent reply always excuses it, and so does a call that the server is holding up.
  claim if (old @by_name).get(machine) is some(caller) {
    if (caller.answered is some(time) and time > cutoff)
        or any began in caller.waiting { now - began >= 5s } {
      result
    }
  }

  edit caller = @by_name.get(machine) else return false
  if caller.answered is some(time) and time > cutoff { return true }

  is_held_up = caller.waiting.any(began => now - began >= long_wait)
  caller.excuse = next_excuse(is_held_up, not caller.waiting.is_empty(), caller.excuse)
  caller.excuse is not none
}

// Only its reply shows whether a call breaks the silence, so the machine keeps its run until then.
// But a stream of calls that are promptly refused mustn't keep it for good.
type Excuse =
  | held_up      // It's waiting on the server.
  | was_held_up  // That call was refused, and it gets one check for any that it sent behind it.
  | calling      // It has only just called, and gets one check for that.

table next_excuse(is_held_up: Bool, is_waiting: Bool, last: Excuse?) -> Excuse? {
  true | _    | _                    => :held_up
  _    | _    | :held_up             => :was_held_up
  _    | true | none or :was_held_up => :calling
  _    | _    | _                    => none
}
