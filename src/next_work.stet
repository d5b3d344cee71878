// Chooses a machine's next work, and changes nothing. It finds the shots whose turn has come for
// that machine (rule 5 in NOTES.md), and affinity.stet picks one of them by its scene.
import ./affinity { Offer }
import ./passes { Turn }
import ./state { FrameKey, State }
import ./terms { Name, ShotId }
import ./waiting

pub const poll_interval = 5s  // How soon a machine with nothing to do should ask again.

pub type Choice =
  | work(shot: ShotId, turn: Turn)  // It gets some of the shot's frames of that turn.
  | wait(reserved_scene: Name?)     // Meanwhile, new work in that scene is kept for it.

pub fn choose(state: State, machine: Str, loaded: Name?, now: MonotonicTime) -> Choice {
  front = front_of_queue(state, machine, now) else return :wait(loaded)
  if choose_shot(state, front.firsts, loaded, now) is some(shot) { return :work(shot, front.turn) }

  // If it reserved a shot that it's passing over, two machines could wait for each other.
  if front.has_passed_over { :wait(none) } else { :wait(loaded) }
}

// The shots whose turn has come for a machine.
data Front {
  turn: Turn,
  firsts: List<FrameKey>,  // The first frame that each would give it, oldest shot first.
  has_passed_over: Bool,   // A shot that it puts off has a frame of this turn or an earlier one.
}

fn front_of_queue(state: State, machine: Str, now: MonotonicTime) -> Front? {
  claim if result is some(front) {
    not front.firsts.is_empty() and every first in front.firsts {
      state.may_give_in(front.turn, machine, first) and every other: FrameKey {
        not state.may_give(machine, other) or not state.outranks(other, first, machine, now)
      }
    }
  } else {
    every key: FrameKey { not state.may_give(machine, key) }
  }

  earliest = try waiting.earliest_turn(state, machine)
  var has_passed_over = false
  for turn in earliest..passes.last_turn_of_level(earliest) + 1 {
    invariant every key: FrameKey {
      if state.may_give(machine, key) and state.turn_of(key) < turn {
        state.is_put_off(machine, key.0, now)
      }
    }

    in_turn = waiting.firsts_of_shots(state, machine, turn)
    firsts = in_turn.filter(first => not state.puts_off(machine, first.0, now))
    if firsts.size < in_turn.size { has_passed_over = true }
    if not firsts.is_empty() { return Front { turn, firsts, has_passed_over } }
  }

  // It puts off every shot of this level, so they go in the usual order.
  Front {
    turn: earliest,
    firsts: waiting.firsts_of_shots(state, machine, earliest),
    has_passed_over: false,
  }
}

fn choose_shot(state: State, firsts: [FrameKey], loaded: Name?, now: MonotonicTime) -> ShotId? {
  proved require every first in firsts { state.is_waiting(first) }

  claim if result is some(shot) {
    any first in firsts { first.0 == shot }
  } else {
    every first in firsts { is_reserved(state, first, now) }
  }

  var rendering = Map<Name, Int>()
  for row in state.runs.all() { rendering.increment(state.shot(row.value().shot).scene) }

  idle = idle_machines(state, now)
  offers = firsts.map(first => {
    scene = state.shot(first.0).scene
    Offer {
      shot: first.0,
      scene,
      is_reserved: idle.get(scene) is some(names)
        and names.any(name => not state.frame(first).bars(name)),
      machines_on_scene: rendering.get(scene) else 0,
    }
  })

  offers[try affinity.choose(offers, loaded)].shot
}

// Returns the names of the idle machines, by the scene that they have loaded.
fn idle_machines(state: State, now: MonotonicTime) -> Map<Name, List<Text>> {
  claim every scene, names in result {
    every name in names { is_idle_with(state, name, scene, now) }
  }

  // An idle machine that has missed its next call no longer reserves its scene.
  var idle = Map<Name, List<Text>>()
  for row in state.machines.all() {
    other = row.value()
    if other.idle_with is some(scene) and now - other.last_call < poll_interval * 2 {
      idle.get_or_insert(scene, []).push(row.key())
    }
  }

  idle
}

// ## Terms for the claims

// Whether nothing is waiting that the machine may be given, or else such a frame is reserved for
// an idle machine.
pub spec fn has_no_work(state: State, machine: Str, now: MonotonicTime) -> Bool {
  (every key: FrameKey { not state.may_give(machine, key) }) or any key: FrameKey {
    state.may_give(machine, key) and is_reserved(state, key, now)
  }
}

// Whether an idle machine has the frame's scene loaded, and may itself be given the frame.
spec fn is_reserved(state: State, key: FrameKey, now: MonotonicTime) -> Bool {
  state.shots.row(key.0) is some(shot) and any machine: Text {
    is_idle_with(state, machine, shot.scene, now) and state.may_give(machine, key)
  }
}

spec fn is_idle_with(state: State, machine: Str, scene: Name, now: MonotonicTime) -> Bool {
  state.machines.row(machine) is some(idle)
    and idle.idle_with == scene
    and now - idle.last_call < 10s
}
