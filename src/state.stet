// The queue's tables, and the rules that every change to them has to follow.
part claim_terms, tallies, validity

import server/saved_state
import server/store
import ./frames { Frame, Lane }
import ./levels { Levels }
import ./pace { Stopwatch }
import ./passes { Turn }
import ./rejection { Rejection }
import ./terms {
  FrameNumber, Level, Name, Revision, RunId, ShotId, ShowLength, Span, View, ViewCount,
}

pub data Show { length: ShowLength, view_count: ViewCount }

// A part of a show that's rendered from one scene. Several shots may use the same scene.
pub data Shot { show: Name, name: Name, span: Span, scene: Name }

pub data ShotIndexes { name: store.Index<(Name, Name)>, start: store.Index<(Name, FrameNumber)> }

pub ShotIndexes is store.Indexes<ShotId, Shot> {
  fn add_keys(edit self, _id: ShotId, shot: Shot) {
    @name.add_unique((shot.show, shot.name))
    @start.add_unique((shot.show, shot.span.first))
  }
}

// A frame's number counts from the start of its show, and not of its shot.
pub type FrameKey = (ShotId, FrameNumber)

// Where a frame waits, which is its Lane, its turn and its shot.
pub type Place = (Bool, Text, Text, Turn, ShotId)

fn place(lane: Lane, turn: Turn, shot: ShotId) -> Place { (lane.0, lane.1, lane.2, turn, shot) }

// `waiting` is the queue. It's worked out from the rows, so no change can leave a frame out of it.
pub data FrameIndexes {
  waiting: store.Index<Place>,
  // The waiting frames that bar a machine, by their lane's names.
  barring: store.Index<(Text, Text)>,
  failed: store.Index<ShotId>,
}

pub FrameIndexes is store.Indexes<FrameKey, Frame> {
  fn add_keys(edit self, key: FrameKey, frame: Frame) {
    if frame.is_waiting() {
      (has_bars, first, last) = frame.lane()
      @waiting.add((has_bars, first, last, passes.turn_of(frame.level, key.1), key.0))
      if has_bars { @barring.add((first, last)) }
    }

    if not frame.failures.is_empty() { @failed.add(key.0) }
  }
}

// The frames that a machine was given. They were all of one shot, one turn and one revision.
pub data Run { id: RunId, shot: ShotId, revision: Revision, frames: List<FrameNumber> }

// Whether this is the run that the frame is marked with, and it was given that frame.
fn Run.lists(self, key: FrameKey, frame: Frame) -> Bool {
  frame.run == @id and frame.revision == @revision and key.0 == @shot and @frames.has(key.1)
}

// What's known of a machine that has called since the server started.
pub data Machine {
  heard: MonotonicTime,
  stopwatch: Stopwatch? = none,  // for its run, or its last one
  // The scene that it reserves, which its last call named. That call was a NEXT that found no work,
  // and not one that gave up a run, came during a rest or passed over a shot that it puts off.
  idle_with: Name? = none,
  rest_began: MonotonicTime? = none,  // When its LEAVE last gave back an unfinished frame.
}

pub data State {
  shows: store.Table<Name, Show> = store.Table(),
  levels: store.Table<Name, Levels> = store.Table(),  // of each show that has had a PRIORITY
  shots: store.Table<ShotId, Shot, store.InMemory, ShotIndexes> = store.Table(),
  frames: store.Table<FrameKey, Frame, store.InMemory, FrameIndexes> = store.Table(),
  runs: store.Table<Text, Run> = store.Table(),  // by the name of the machine
  machines: store.Table<Text, Machine, store.Unsaved> = store.Table(),
  // by shot and machine
  tallies: store.Table<(ShotId, Text), Tally, store.Unsaved> = store.Table(),
  // How many views were newly confirmed in each recent second. eta.stet keeps it.
  views_by_second: store.Table<Int, Size, store.Unsaved> = store.Table(),
  next_shot: ShotId = ShotId(1),
  next_run: RunId = RunId(1),
}

pub State is store.Tables

pub const database = saved_state.Database<State>.new()

pub State is saved_state.Stored {
  // This runs after every change, and nothing is saved if a rule is broken.
  fn rules(before: State, after: State, edit tx: saved_state.Tx) {
    views_are_kept = after.frames.all_changes(before.frames, (_, was, now) => keeps_views(was, now))
    kept_views = tx.keeps_rule("a confirmed view is kept until its frame is edited", views_are_kept)
    proved require kept_views

    starts_empty = after.frames.all_changes(before.frames, (_, was, now) => starts_afresh(was, now))
    kept_start = tx.keeps_rule("each revision of a frame starts with no views", starts_empty)
    proved require kept_start

    go_with_shot = after.frames.all_changes(before.frames, (key, _, now) => {
      now is not none or not after.shots.has(key.0)
    })

    kept_frames = tx.keeps_rule("a frame is only removed with its shot", go_with_shot)
    proved require kept_frames

    begun = after.runs_since(before)
    marks_are_listed = after.frames.all_changes(before.frames, (key, was, now) => {
      frame = now else return true
      frame.run is none
        or (was?.run == frame.run and was?.revision == frame.revision)
        or begun.any(run => run.lists(key, frame))
    })

    tx.guard_rule("a frame is only marked with a new run that lists it", marks_are_listed)

    runs_let_go = after.runs.all_old_rows(before.runs, run => after.accounts_for_frames_of(run))
    tx.guard_rule("a frame is never left with an ended run", runs_let_go)

    none_shared = after.runs.all_changes(before.runs, (_, was, now) => {
      now is not some(run) or before.was_free(run, was?.id)
    })

    tx.guard_rule("a frame is never given to two machines", none_shared)

    // Only a test that breaks a rule on purpose skips the proof.
    if not tx.skips_proof {
      proved require if before.is_valid() { after.is_valid() }
      proved require after.hands_out_in_order(before)
    }
  }
}

fn keeps_views(was: Frame?, now: Frame?) -> Bool {
  (some(earlier), some(later)) = (was, now) else return true
  if later.revision != earlier.revision { return later.revision > earlier.revision }
  every view in 0..terms.max_views { earlier.lacks(view) or not later.lacks(view) }
}

fn starts_afresh(was: Frame?, now: Frame?) -> Bool {
  later = now else return true
  if was is some(earlier) and earlier.revision == later.revision { return true }
  every view in 0..terms.max_views { later.lacks(view) == (view < later.view_count) }
}

fn State.runs_since(self, before: State) -> List<Run> {
  if @next_run == before.next_run { return [] }
  @runs.all().filter_map(row => {
    if Int(row.value().id) >= Int(before.next_run) { row.value() } else { none }
  })
}

// Whether each frame that the run was given is ready, in no run, or in one that lists it.
fn State.accounts_for_frames_of(self, run: Run) -> Bool {
  run.frames.all(number => {
    key = (run.shot, number)
    frame = @frames.get(key) else return true
    frame.run is none or frame.is_ready() or @runs.all().any(row => row.value().lists(key, frame))
  })
}

// Whether a new run's frames were all waiting, or else in its machine's last run.
fn State.was_free(self, run: Run, last_run: RunId?) -> Bool {
  run.frames.all(number => {
    frame = @frame((run.shot, number))
    frame.run is none or frame.run == last_run
  })
}

pub fn State.show(self, name: Name) -> Show { @shows.get(name) else fail Rejection.missing }

// A request is about the whole show unless it names a part.
pub fn State.part_of(self, show: Name, asked: Span?) -> Span {
  length = @show(show).length
  part = asked else Span { first: 0, last: length - 1 }
  if part.last >= length { fail Rejection.outside }
  part
}

pub fn State.levels_of(self, show: Name) -> Levels {
  claim every number: FrameNumber { result.level_of(number) == @level_in(show, number) }

  @levels.get(show) else Levels()
}

pub fn State.shot(self, id: ShotId) -> Shot {
  @shots.get(id) else panic("a frame or a run never outlives its shot")
}

pub fn State.find_shot(self, show: Name, name: Name) -> (ShotId, Shot)? {
  claim if result is some((id, shot)) {
    @shots.row(id) == shot and @is_named(id, show, name)
  } else {
    every id: ShotId { not @is_named(id, show, name) }
  }

  @shots.find(it => it.name, (show, name))
}

// Returns a shot that has one of these frames, if any does.
pub fn State.shot_in(self, show: Name, span: Span) -> (ShotId, Shot)? {
  claim if result is some((id, shot)) { @shots.row(id) == shot and shot.has_any(show, span) }
  claim if result is none and @has_valid_shots() {
    every id: ShotId {
      @shots.row(id) is not some(shot) or not shot.has_any(show, span)
    }
  }

  // Shots don't overlap, so of those that start early enough, the last one reaches furthest.
  earlier = @shots.all_by(it => it.start).under(show).through((show, span.last))
  prove every other_id: ShotId {
    if @shots.row(other_id) is some(other)
        and other.show == show
        and other.span.first <= span.last {
      earlier.plan.rows.get(other_id) is not none
    }
  }

  ids = earlier.reversed().limit(1).keys()
  prove every other_id: ShotId {
    if @shots.row(other_id) is some(other)
        and other.show == show
        and other.span.first <= span.last {
      ids.size > 0
    }
  }

  id = try ids.first()
  shot = @shot(id)
  prove shot.show == show
  prove shot.span.first <= span.last
  prove every other_id: ShotId {
    if @shots.row(other_id) is some(other)
        and other.show == show
        and other.span.first <= span.last {
      other.span.first <= shot.span.first
    }
  }

  if shot.span.last >= span.first { (id, shot) } else { none }
}

// Returns a show's shots in the order in which they play.
pub fn State.shots_of(self, show: Name) -> List<(ShotId, Shot)> {
  claim every (id, shot) in result { @shots.row(id) == shot and shot.show == show }
  claim every id: ShotId {
    if @shots.row(id)?.show == show {
      any item in result { item.0 == id }
    }
  }

  claim every i in 0..result.size {
    every j in 0..i { result[j].1.span.first <= result[i].1.span.first }
  }

  @shots.all_by(it => it.start).under(show).to_list()
}

// Every frame in a shot's span has a row.
pub fn State.frame(self, key: FrameKey) -> Frame {
  @frames.get(key) else panic("the frame is in one of the queue's shots")
}

pub fn State.edit_frame(edit self, key: FrameKey, make_edit: fn(edit Frame)) {
  var frame = @frame(key)
  make_edit(edit frame)
  @frames.put(key, frame)
}

// Returns a shot's frames that have a failure, in order.
pub fn State.failed_frames(self, shot: ShotId) -> List<FrameKey> {
  claim every key: FrameKey { result.has(key) == (key.0 == shot and @has_failure(key)) }
  claim every i in 0..result.size {
    every j in 0..i { result[j].1 < result[i].1 }
  }

  @frames.all_with_key(it => it.failed, shot).keys()
}

// Returns the lanes whose frames the machine may be given.
fn State.lanes_for(self, machine: Str) -> List<Lane> {
  claim every lane in result { not frames.is_barred_from(lane, machine) }
  claim every key: FrameKey {
    if @may_give(machine, key) {
      any lane in result { @is_in_lane(lane, key) }
    }
  }

  var lanes = List<Lane>(), lane = frames.open_lane
  loop {
    invariant every key: FrameKey {
      if @may_give(machine, key) {
        (any each in lanes { @is_in_lane(each, key) })
          or @is_in_lane(lane, key)
          or any later: Lane { @is_in_lane(later, key) and comes_before(lane, later) }
      }
    }

    if not frames.is_barred_from(lane, machine) { lanes.push(lane) }
    lane = @lane_after(lane) else return lanes
  }
}

spec fn comes_before(lane: Lane, later: Lane) -> Bool {
  later.0 and (not lane.0 or (lane.1, lane.2) < (later.1, later.2))
}

// Returns the next lane that has a frame.
fn State.lane_after(self, lane: Lane) -> Lane? {
  claim every each: (Lane, FrameKey) {
    if @is_in_lane(each.0, each.1) and comes_before(lane, each.0) {
      result is some(next) and (next == each.0 or comes_before(next, each.0))
    }
  }

  var rest = @frames.all_by(it => it.barring)
  if lane.0 { rest = rest.after((lane.1, lane.2)) }
  spec in_range = rest.plan.rows
  found = rest.limit(1).keys().first()
  prove if found is some(first) { @frames.row(first) is some(frame) and frame.lane().0 }
  prove every each: (Lane, FrameKey) {
    if @is_in_lane(each.0, each.1) and comes_before(lane, each.0) {
      found is some(first)
        and @frames.row(first) is some(frame)
        and (frame.lane().1, frame.lane().2) <= (each.0.1, each.0.2)
    }
  } by {
    prove @frames.rows_with(it => it.barring, (each.0.1, each.0.2)).get(each.1) is not none
    prove in_range.get(each.1) is not none
  }

  @frame(try found).lane()
}

// Returns the earliest turn that has a frame waiting for the machine.
pub fn State.earliest_waiting_turn(self, machine: Str) -> Turn? {
  // No such frame is overlooked, or has an earlier turn than that.
  claim every key: FrameKey {
    if @may_give(machine, key) { result is some(turn) and turn <= @turn_of(key) }
  }

  // A frame is waiting in it.
  claim if result is some(turn) {
    any key: FrameKey { @may_give_in(turn, machine, key) }
  }

  @lanes_for(machine).filter_map(lane => @earliest_turn_in(lane)).min()
}

fn State.earliest_turn_in(self, lane: Lane) -> Turn? {
  claim every key: FrameKey {
    if @is_in_lane(lane, key) { result is some(turn) and turn <= @turn_of(key) }
  }

  claim if result is some(turn) {
    any key: FrameKey { @is_in_lane(lane, key) and @turn_of(key) == turn }
  }

  prefix: store.Prefix<Place> = lane
  prove every at: Place { prefix.covers(at) == ((at.0, at.1, at.2) == lane) }
  queued = @frames.all_by(it => it.waiting).under(prefix)
  spec in_range = queued.plan.rows
  found = queued.limit(1).keys().first()
  prove if found is some(first) { @is_in_lane(lane, first) }
  prove every key: FrameKey {
    if @is_in_lane(lane, key) { found is some(first) and @turn_of(first) <= @turn_of(key) }
  } by {
    prove @frames.rows_with(it => it.waiting, place(lane, @turn_of(key), key.0)).get(key)
      is not none
    prove in_range.get(key) is not none
    prove found is not none
    prove if found is some(first) {
      place(lane, @turn_of(first), first.0) <= place(lane, @turn_of(key), key.0)
    }
  }

  first = try found
  passes.turn_of(@frame(first).level, first.1)
}

// Returns each shot's first frame that's waiting for the machine in a turn, oldest shot first.
pub fn State.waiting_shots(self, machine: Str, turn: Turn) -> List<FrameKey> {
  claim every key: FrameKey {
    if @may_give_in(turn, machine, key) {
      any first in result { first.0 == key.0 }
    }
  }

  claim every first in result { @may_give_in(turn, machine, first) }

  found = @lanes_for(machine).flat_map(lane => @waiting_shots_in(lane, turn))
  prove every key: FrameKey {
    if @may_give_in(turn, machine, key) {
      any first in found { first.0 == key.0 }
    }
  }

  var firsts = found.sorted()
  firsts.dedup_by(first => first.0)
  firsts
}

fn State.waiting_shots_in(self, lane: Lane, turn: Turn) -> List<FrameKey> {
  claim every key: FrameKey {
    if @is_in_lane(lane, key) and @turn_of(key) == turn {
      any first in result { first.0 == key.0 }
    }
  }

  claim every first in result { @is_in_lane(lane, first) and @turn_of(first) == turn }

  var firsts = List<FrameKey>(), next = Int.min_value()
  loop {
    invariant every key: FrameKey {
      if @is_in_lane(lane, key) and @turn_of(key) == turn and Int(key.0) < next {
        any found in firsts { found.0 == key.0 }
      }
    }

    first = @first_waiting(lane, turn, ShotId(next)) else return firsts
    firsts.push(first)
    next = Int(first.0) + 1  // This skips the rest of its frames.
  }
}

fn State.first_waiting(self, lane: Lane, turn: Turn, lowest: ShotId) -> FrameKey? {
  claim if result is some(first) { @is_in_lane(lane, first) and @turn_of(first) == turn }
  claim every key: FrameKey {
    if @is_in_lane(lane, key) and @turn_of(key) == turn and Int(key.0) >= Int(lowest) {
      result is some(first) and Int(first.0) <= Int(key.0)
    }
  }

  start: store.Prefix<Place> = place(lane, turn, lowest)
  prefix: store.Prefix<Place> = (lane.0, lane.1, lane.2, turn)
  prove every at: Place { prefix.covers(at) == (at == place(lane, turn, at.4)) }
  rest = @frames.all_by(it => it.waiting).under(prefix).from(start)
  spec in_range = rest.plan.rows
  found = rest.limit(1).keys().first()
  prove if found is some(first) { @is_waiting(first) }
  prove if found is some(first) { @is_in_lane(lane, first) }
  prove if found is some(first) { @turn_of(first) == turn }
  prove every key: FrameKey {
    if @is_in_lane(lane, key) and @turn_of(key) == turn and Int(key.0) >= Int(lowest) {
      found is some(first) and Int(first.0) <= Int(key.0)
    }
  } by {
    prove not start.follows(place(lane, turn, key.0))
    prove @frames.rows_with(it => it.waiting, place(lane, turn, key.0)).get(key) is not none
    prove in_range.get(key) is not none
    prove found is not none
    prove if found is some(first) { place(lane, turn, first.0) <= place(lane, turn, key.0) }
  }

  found
}

// Returns the first of a shot's frames that are waiting for the machine in a turn, up to any change
// of revision.
pub fn State.waiting_frames(
  self,
  machine: Str,
  turn: Turn,
  shot: ShotId,
  limit: Size,
) -> List<FrameNumber> {
  claim every number in result {
    @may_give_in(turn, machine, (shot, number))
      and @frames.row((shot, number))?.revision == @frames.row((shot, result[0]))?.revision
  }

  found = @lanes_for(machine).flat_map(lane => @frames_at(lane, turn, shot, limit))
  prove every number in found { @may_give_in(turn, machine, (shot, number)) }
  numbers = found.sorted().first_items(limit)
  revisions = numbers.map(number => @frame((shot, number)).revision)
  numbers[..revisions.find_where(revision => revision != revisions[0]) else numbers.size]
}

fn State.frames_at(self, lane: Lane, turn: Turn, shot: ShotId, limit: Size) -> List<FrameNumber> {
  claim every number in result {
    @is_in_lane(lane, (shot, number)) and @turn_of((shot, number)) == turn
  }

  keys = @frames.all_with_key(it => it.waiting, place(lane, turn, shot)).limit(limit).keys()
  prove every key in keys {
    @is_in_lane(lane, key) and key.0 == shot and @turn_of(key) == turn
  }

  keys.map(key => key.1)
}

pub fn State.hear_from(edit self, name: Str, now: MonotonicTime) {
  known = @machines.get(name) else Machine { heard: now }
  @machines.put(name, Machine { ..known, heard: now, idle_with: none })
}

pub fn State.machine(self, name: Str) -> Machine {
  @machines.get(name) else panic("each call begins with `hear_from`")
}

pub fn State.edit_machine(edit self, name: Str, make_edit: fn(edit Machine)) {
  var machine = @machine(name)
  make_edit(edit machine)
  @machines.put(name, machine)
}
