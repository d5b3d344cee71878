// Searches the frames that are waiting for a machine. It reads the indexes in state.stet and never
// walks the frames, so it's as quick with a million of them as with a few.
import server/store
import ./frames { Lane }
import ./passes { Turn }
import ./state { FrameKey, Place, State }
import ./terms { FrameNumber, ShotId }

// Returns the earliest turn that has a frame waiting for the machine.
pub fn earliest_turn(state: State, machine: Str) -> Turn? {
  // No such frame is overlooked, or has an earlier turn than that.
  claim every key: FrameKey {
    if state.may_give(machine, key) { result is some(turn) and turn <= state.turn_of(key) }
  }

  // A frame is waiting in it.
  claim if result is some(turn) {
    any key: FrameKey { state.may_give_in(turn, machine, key) }
  }

  lanes_for(state, machine).filter_map(lane => earliest_turn_in(state, lane)).min()
}

// Returns each shot's first frame that's waiting for the machine in a turn, oldest shot first.
pub fn firsts_of_shots(state: State, machine: Str, turn: Turn) -> List<FrameKey> {
  claim every key: FrameKey {
    if state.may_give_in(turn, machine, key) {
      any first in result { first.0 == key.0 }
    }
  }

  claim every first in result { state.may_give_in(turn, machine, first) }

  found = lanes_for(state, machine).flat_map(lane => firsts_in(state, lane, turn))
  prove every key: FrameKey {
    if state.may_give_in(turn, machine, key) {
      any first in found { first.0 == key.0 }
    }
  }

  var firsts = found.sorted()
  firsts.dedup_by(first => first.0)
  firsts
}

// Returns the first of a shot's frames that are waiting for the machine in a turn, up to any change
// of revision.
pub fn frames_of_shot(
  state: State,
  machine: Str,
  turn: Turn,
  shot: ShotId,
  limit: Size,
) -> List<FrameNumber> {
  claim every number in result {
    state.may_give_in(turn, machine, (shot, number))
      and state.frames.row((shot, number))?.revision
        == state.frames.row((shot, result[0]))?.revision
  }

  found = lanes_for(state, machine).flat_map(lane => frames_at(state, lane, turn, shot, limit))
  prove every number in found { state.may_give_in(turn, machine, (shot, number)) }
  numbers = found.sorted().first_items(limit)
  revisions = numbers.map(number => state.frame((shot, number)).revision)
  numbers[..revisions.find_where(revision => revision != revisions[0]) else numbers.size]
}

// ## Finding the lanes

// Returns the lanes whose frames the machine may be given.
fn lanes_for(state: State, machine: Str) -> List<Lane> {
  claim every lane in result { not lane.bars(machine) }
  claim every key: FrameKey {
    if state.may_give(machine, key) {
      any lane in result { is_in_lane(state, lane, key) }
    }
  }

  var lanes = List<Lane>(), lane = frames.open_lane
  loop {
    invariant every key: FrameKey {
      if state.may_give(machine, key) {
        (any each in lanes { is_in_lane(state, each, key) })
          or is_in_lane(state, lane, key)
          or any later: Lane { is_in_lane(state, later, key) and comes_before(lane, later) }
      }
    }

    if not lane.bars(machine) { lanes.push(lane) }
    lane = lane_after(state, lane) else return lanes
  }
}

// Returns the next lane that has a frame.
fn lane_after(state: State, lane: Lane) -> Lane? {
  claim every later: Lane {
    every key: FrameKey {
      if is_in_lane(state, later, key) and comes_before(lane, later) {
        result is some(next) and (next == later or comes_before(next, later))
      }
    }
  }

  var rest = state.frames.all_by(it => it.barring)
  start: store.Prefix<(Text, Text)> = lane.names()
  prove every names: (Text, Text) { start.covers(names) == (names == lane.names()) }
  prove every names: (Text, Text) { start.follows(names) == (names < lane.names()) }
  if lane.has_bars { rest = rest.after(start) }
  spec in_range = rest.plan.rows
  found = rest.limit(1).keys().first()
  prove if found is some(first) {
    state.frames.row(first) is some(frame) and frame.lane().has_bars
  }

  prove every later: Lane {
    every key: FrameKey {
      if is_in_lane(state, later, key) and comes_before(lane, later) {
        found is some(first)
          and state.frames.row(first) is some(frame)
          and frame.lane().names() <= later.names()
      }
    }
  } by {
    prove state.frames.rows_with(it => it.barring, later.names()).get(key) is not none
    prove in_range.get(key) is not none
  }

  state.frame(try found).lane()
}

// ## Searching one lane

fn earliest_turn_in(state: State, lane: Lane) -> Turn? {
  claim every key: FrameKey {
    if is_in_lane(state, lane, key) { result is some(turn) and turn <= state.turn_of(key) }
  }

  claim if result is some(turn) {
    any key: FrameKey { is_in_lane(state, lane, key) and state.turn_of(key) == turn }
  }

  prefix: store.Prefix<Place> = lane
  prove every at: Place { prefix.covers(at) == (at.0 == lane) }
  queued = state.frames.all_by(it => it.waiting).under(prefix)
  spec in_range = queued.plan.rows
  found = queued.limit(1).keys().first()
  prove if found is some(first) { is_in_lane(state, lane, first) }
  prove every key: FrameKey {
    if is_in_lane(state, lane, key) {
      found is some(first) and state.turn_of(first) <= state.turn_of(key)
    }
  } by {
    prove state.frames.rows_with(it => it.waiting, place_of(state, lane, key)).get(key) is not none
    prove in_range.get(key) is not none
    prove found is not none
    prove if found is some(first) { place_of(state, lane, first) <= place_of(state, lane, key) }
  }

  first = try found
  passes.turn_of(state.frame(first).level, first.1)
}

fn firsts_in(state: State, lane: Lane, turn: Turn) -> List<FrameKey> {
  claim every key: FrameKey {
    if is_in_lane(state, lane, key) and state.turn_of(key) == turn {
      any first in result { first.0 == key.0 }
    }
  }

  claim every first in result {
    is_in_lane(state, lane, first) and state.turn_of(first) == turn
  }

  var firsts = List<FrameKey>(), next = Int.min_value()
  loop {
    invariant every key: FrameKey {
      if is_in_lane(state, lane, key) and state.turn_of(key) == turn and Int(key.0) < next {
        any found in firsts { found.0 == key.0 }
      }
    }

    first = first_from(state, lane, turn, ShotId(next)) else return firsts
    firsts.push(first)
    next = Int(first.0) + 1  // This skips the rest of its frames.
  }
}

fn first_from(state: State, lane: Lane, turn: Turn, lowest: ShotId) -> FrameKey? {
  claim if result is some(first) {
    is_in_lane(state, lane, first) and state.turn_of(first) == turn
  }

  claim every key: FrameKey {
    if is_in_lane(state, lane, key) and state.turn_of(key) == turn and Int(key.0) >= Int(lowest) {
      result is some(first) and Int(first.0) <= Int(key.0)
    }
  }

  start: store.Prefix<Place> = (lane, turn, lowest)
  prefix: store.Prefix<Place> = (lane, turn)
  prove every at: Place { prefix.covers(at) == (at == (lane, turn, at.2)) }
  rest = state.frames.all_by(it => it.waiting).under(prefix).from(start)
  spec in_range = rest.plan.rows
  found = rest.limit(1).keys().first()
  prove if found is some(first) { state.is_waiting(first) }
  prove if found is some(first) { is_in_lane(state, lane, first) }
  prove if found is some(first) { state.turn_of(first) == turn }
  prove every key: FrameKey {
    if is_in_lane(state, lane, key) and state.turn_of(key) == turn and Int(key.0) >= Int(lowest) {
      found is some(first) and Int(first.0) <= Int(key.0)
    }
  } by {
    prove not start.follows(place_of(state, lane, key))
    prove state.frames.rows_with(it => it.waiting, place_of(state, lane, key)).get(key) is not none
    prove in_range.get(key) is not none
    prove found is not none
    prove if found is some(first) { place_of(state, lane, first) <= place_of(state, lane, key) }
  }

  found
}

fn frames_at(state: State, lane: Lane, turn: Turn, shot: ShotId, limit: Size) -> List<FrameNumber> {
  claim every number in result {
    is_in_lane(state, lane, (shot, number)) and state.turn_of((shot, number)) == turn
  }

  keys = state.frames.all_with_key(it => it.waiting, (lane, turn, shot)).limit(limit).keys()
  prove every key in keys {
    is_in_lane(state, lane, key) and key.0 == shot and state.turn_of(key) == turn
  }

  keys.map(key => key.1)
}

// ## Terms for the claims

spec fn is_in_lane(state: State, lane: Lane, key: FrameKey) -> Bool {
  state.frames.row(key) is some(frame) and frame.is_waiting() and frame.lane() == lane
}

// The open lane is first, and the others go by their names.
spec fn comes_before(lane: Lane, later: Lane) -> Bool {
  later.has_bars and (not lane.has_bars or lane.names() < later.names())
}

spec fn place_of(state: State, lane: Lane, key: FrameKey) -> Place {
  (lane, state.turn_of(key), key.0)
}
