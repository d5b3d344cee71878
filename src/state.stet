// The queue's tables, and the rules that every change to them has to follow.
part claim_terms, tallies, validity

import server/saved_state
import server/store
import ./frames { Frame, Lane }
import ./levels { Levels }
import ./pace { Stopwatch }
import ./passes { Turn }
import ./rejection { Rejection }
import ./terms {
  FrameNumber, Level, Name, Revision, RunId, ShotId, ShowLength, Span, View, ViewCount,
}

pub data Show { length: ShowLength, view_count: ViewCount }

// A part of a show that's rendered from one scene. Several shots may use the same scene.
pub data Shot { show: Name, name: Name, span: Span, scene: Name }

pub data ShotIndexes { name: store.Index<(Name, Name)>, start: store.Index<(Name, FrameNumber)> }

pub ShotIndexes is store.Indexes<ShotId, Shot> {
  fn add_keys(edit self, _id: ShotId, shot: Shot) {
    @name.add_unique((shot.show, shot.name))
    @start.add_unique((shot.show, shot.span.first))
  }
}

// A frame's number counts from the start of its show, and not of its shot.
pub type FrameKey = (ShotId, FrameNumber)

// Where a frame waits. It's a tuple so that a search can name just its lane, or its lane and turn.
pub type Place = (Lane, Turn, ShotId)

// `waiting` is the queue. It's worked out from the rows, so no change can leave a frame out of it.
pub data FrameIndexes {
  waiting: store.Index<Place>,
  // The waiting frames that bar a machine, by their lane's names.
  barring: store.Index<(Text, Text)>,
  failed: store.Index<ShotId>,
}

pub FrameIndexes is store.Indexes<FrameKey, Frame> {
  fn add_keys(edit self, key: FrameKey, frame: Frame) {
    (shot, number) = key
    if frame.is_waiting() {
      lane = frame.lane()
      @waiting.add((lane, passes.turn_of(frame.level, number), shot))
      if lane.has_bars { @barring.add(lane.names()) }
    }

    if not frame.failures.is_empty() { @failed.add(shot) }
  }
}

// The frames that a machine was given. They were all of one shot, one turn and one revision.
pub data Run { id: RunId, shot: ShotId, revision: Revision, frames: List<FrameNumber> }

// Whether this is the run that the frame is marked with, and it was given that frame.
fn Run.lists(self, key: FrameKey, frame: Frame) -> Bool {
  frame.run == @id and frame.revision == @revision and key.0 == @shot and @frames.has(key.1)
}

// What's known of a machine that has called since the server started.
pub data Machine {
  last_call: MonotonicTime,      // When its latest accepted command was carried out.
  stopwatch: Stopwatch? = none,  // for its run, or its last one
  // The scene that it reserves, which its last call named. That call was a NEXT that found no work,
  // and not one that gave up a run, came during a rest or passed over a shot that it puts off.
  idle_with: Name? = none,
  rest_began: MonotonicTime? = none,  // When its LEAVE last gave back an unfinished frame.
}

pub data State {
  shows: store.Table<Name, Show> = store.Table(),
  levels: store.Table<Name, Levels> = store.Table(),  // of each show that has had a PRIORITY
  shots: store.Table<ShotId, Shot, store.InMemory, ShotIndexes> = store.Table(),
  frames: store.Table<FrameKey, Frame, store.InMemory, FrameIndexes> = store.Table(),
  runs: store.Table<Text, Run> = store.Table(),  // by the name of the machine
  machines: store.Table<Text, Machine, store.Unsaved> = store.Table(),
  // by shot and machine
  tallies: store.Table<(ShotId, Text), Tally, store.Unsaved> = store.Table(),
  // How many views were newly confirmed in each recent second. eta.stet keeps it.
  views_by_second: store.Table<Int, Size, store.Unsaved> = store.Table(),
  next_shot: ShotId = ShotId(1),
  next_run: RunId = RunId(1),
}

pub State is store.Tables

pub const database = saved_state.Database<State>.new()

pub State is saved_state.Stored {
  // This runs after every change, and nothing is saved if a rule is broken.
  fn rules(before: State, after: State, edit tx: saved_state.Tx) {
    views_are_kept = after.frames.all_changes(before.frames, (_, was, now) => keeps_views(was, now))
    kept_views = tx.keeps_rule("a confirmed view is kept until its frame is edited", views_are_kept)
    proved require kept_views

    starts_empty = after.frames.all_changes(before.frames, (_, was, now) => starts_afresh(was, now))
    kept_start = tx.keeps_rule("each revision of a frame starts with no views", starts_empty)
    proved require kept_start

    go_with_shot = after.frames.all_changes(before.frames, (key, _, now) => {
      now is not none or not after.shots.has(key.0)
    })

    kept_frames = tx.keeps_rule("a frame is only removed with its shot", go_with_shot)
    proved require kept_frames

    begun = after.runs_since(before)
    marks_are_listed = after.frames.all_changes(before.frames, (key, was, now) => {
      frame = now else return true
      frame.run is none
        or (was?.run == frame.run and was?.revision == frame.revision)
        or begun.any(run => run.lists(key, frame))
    })

    tx.guard_rule("a frame is only marked with a new run that lists it", marks_are_listed)

    runs_let_go = after.runs.all_old_rows(before.runs, run => after.accounts_for_frames_of(run))
    tx.guard_rule("a frame is never left with an ended run", runs_let_go)

    none_shared = after.runs.all_changes(before.runs, (_, was, now) => {
      now is not some(run) or before.was_free(run, was?.id)
    })

    tx.guard_rule("a frame is never given to two machines", none_shared)

    // Only a test that breaks a rule on purpose skips the proof.
    if not tx.skips_proof {
      proved require if before.is_valid() { after.is_valid() }
      proved require after.hands_out_in_order(before)
    }
  }
}

fn keeps_views(was: Frame?, now: Frame?) -> Bool {
  (some(earlier), some(later)) = (was, now) else return true
  if later.revision != earlier.revision { return later.revision > earlier.revision }
  every view in 0..terms.max_views { earlier.lacks(view) or not later.lacks(view) }
}

fn starts_afresh(was: Frame?, now: Frame?) -> Bool {
  later = now else return true
  if was is some(earlier) and earlier.revision == later.revision { return true }
  every view in 0..terms.max_views { later.lacks(view) == (view < later.view_count) }
}

fn State.runs_since(self, before: State) -> List<Run> {
  if @next_run == before.next_run { return [] }
  @runs.all().filter_map(row => {
    if Int(row.value().id) >= Int(before.next_run) { row.value() } else { none }
  })
}

// Whether each frame that the run was given is ready, in no run, or in one that lists it.
fn State.accounts_for_frames_of(self, run: Run) -> Bool {
  run.frames.all(number => {
    key = (run.shot, number)
    frame = @frames.get(key) else return true
    frame.run is none or frame.is_ready() or @runs.all().any(row => row.value().lists(key, frame))
  })
}

// Whether a new run's frames were all waiting, or else in its machine's last run.
fn State.was_free(self, run: Run, last_run: RunId?) -> Bool {
  run.frames.all(number => {
    frame = @frame((run.shot, number))
    frame.run is none or frame.run == last_run
  })
}

pub fn State.show(self, name: Name) -> Show { @shows.get(name) else fail Rejection.missing }

// A request is about the whole show unless it names a part.
pub fn State.part_of(self, show: Name, asked: Span?) -> Span {
  length = @show(show).length
  part = asked else Span { first: 0, last: length - 1 }
  if part.last >= length { fail Rejection.outside }
  part
}

pub fn State.levels_of(self, show: Name) -> Levels {
  claim every number: FrameNumber { result.level_of(number) == @level_in(show, number) }

  @levels.get(show) else Levels()
}

pub fn State.shot(self, id: ShotId) -> Shot {
  @shots.get(id) else panic("a frame or a run never outlives its shot")
}

pub fn State.find_shot(self, show: Name, name: Name) -> (ShotId, Shot)? {
  claim if result is some((id, shot)) {
    @shots.row(id) == shot and @is_named(id, show, name)
  } else {
    every id: ShotId { not @is_named(id, show, name) }
  }

  @shots.find(it => it.name, (show, name))
}

// Returns a shot that has one of these frames, if any does.
pub fn State.shot_in(self, show: Name, span: Span) -> (ShotId, Shot)? {
  claim if result is some((id, shot)) { @shots.row(id) == shot and shot.has_any(show, span) }
  claim if result is none and @has_valid_shots() {
    every id: ShotId {
      @shots.row(id) is not some(shot) or not shot.has_any(show, span)
    }
  }

  // Shots don't overlap, so of those that start early enough, the last one reaches furthest.
  earlier = @shots.all_by(it => it.start).under(show).through((show, span.last))
  prove every other_id: ShotId {
    if @shots.row(other_id) is some(other)
        and other.show == show
        and other.span.first <= span.last {
      earlier.plan.rows.get(other_id) is not none
    }
  }

  ids = earlier.reversed().limit(1).keys()
  prove every other_id: ShotId {
    if @shots.row(other_id) is some(other)
        and other.show == show
        and other.span.first <= span.last {
      ids.size > 0
    }
  }

  id = try ids.first()
  shot = @shot(id)
  prove shot.show == show
  prove shot.span.first <= span.last
  prove every other_id: ShotId {
    if @shots.row(other_id) is some(other)
        and other.show == show
        and other.span.first <= span.last {
      other.span.first <= shot.span.first
    }
  }

  if shot.span.last >= span.first { (id, shot) } else { none }
}

// Returns a show's shots in the order in which they play.
pub fn State.shots_of(self, show: Name) -> List<(ShotId, Shot)> {
  claim every (id, shot) in result { @shots.row(id) == shot and shot.show == show }
  claim every id: ShotId {
    if @shots.row(id)?.show == show {
      any item in result { item.0 == id }
    }
  }

  claim every i in 0..result.size {
    every j in 0..i { result[j].1.span.first <= result[i].1.span.first }
  }

  @shots.all_by(it => it.start).under(show).to_list()
}

// Every frame in a shot's span has a row.
pub fn State.frame(self, key: FrameKey) -> Frame {
  @frames.get(key) else panic("the frame is in one of the queue's shots")
}

pub fn State.edit_frame(edit self, key: FrameKey, make_edit: fn(edit Frame)) {
  var frame = @frame(key)
  make_edit(edit frame)
  @frames.put(key, frame)
}

// Returns a shot's frames that have a failure, in order.
pub fn State.failed_frames(self, shot: ShotId) -> List<FrameKey> {
  claim every key: FrameKey { result.has(key) == (key.0 == shot and @has_failure(key)) }
  claim every i in 0..result.size {
    every j in 0..i { result[j].1 < result[i].1 }
  }

  @frames.all_with_key(it => it.failed, shot).keys()
}

pub fn State.note_call(edit self, name: Str, now: MonotonicTime) {
  known = @machines.get(name) else Machine { last_call: now }
  @machines.put(name, Machine { ..known, last_call: now, idle_with: none })
}

pub fn State.machine(self, name: Str) -> Machine {
  @machines.get(name) else panic("each call begins with `note_call`")
}

pub fn State.edit_machine(edit self, name: Str, make_edit: fn(edit Machine)) {
  var machine = @machine(name)
  make_edit(edit machine)
  @machines.put(name, machine)
}
