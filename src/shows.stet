// What artists do to the queue. Each function edits a draft of the State, which is discarded if it
// fails.
import ./frames { Frame }
import ./levels { Levels }
import ./rejection { Rejection }
import ./state { FrameKey, Shot, Show, State }
import ./terms { FrameNumber, Level, Name, Revision, ShotId, Span, ViewCount }

const max_shows = 1_000
const max_shots = 10_000
const max_frames = 1_000_000
const max_ranges = 1_000  // in one show's levels

// A shot is written in one change, which other writers wait for. A longer take can be submitted as
// several shots of one scene.
const max_shot_length = 50_000

pub fn add_show(edit state: State, name: Name, show: Show) {
  if state.shows.has(name) { fail Rejection.exists }
  if state.shows.size() >= max_shows { fail Rejection.full }
  state.shows.insert(name, show)
}

pub fn add_shot(edit state: State, shot: Shot, revision: Revision) {
  claim if succeeds and (old state).is_valid() { state.is_valid() }

  claim if succeeds { is_added(old state, state, shot, revision) }

  // Every frame is as it was, but for the new ones, which have no views.
  claim if succeeds {
    every key: FrameKey {
      state.frames.row(key) == (old state).frames.row(key)
        or ((old state).frames.row(key) is none
          and state.frames.row(key) is some(frame)
          and frame.is_new_at(revision))
    }
  }

  show = state.show(shot.show)
  if shot.span.last >= show.length { fail Rejection.outside }
  if shot.span.length() > max_shot_length { fail Rejection.bad }
  if state.find_shot(shot.show, shot.name) is not none { fail Rejection.exists }
  if state.shot_in(shot.show, shot.span) is not none { fail Rejection.overlap }

  if state.shots.size() >= max_shots or state.frames.size() + shot.span.length() > max_frames {
    fail Rejection.full
  }

  id = state.next_shot
  state.next_shot = ShotId(Int(id) + 1)
  state.shots.insert(id, shot)
  add_frames(edit state, id, shot.span, revision, show.view_count, state.levels_of(shot.show))
}

// Whether the shot is saved as it was given, and each of its frames is new at that revision.
pub spec fn is_added(before: State, after: State, shot: Shot, revision: Revision) -> Bool {
  after.shots.row(before.next_shot) == shot and every number in shot.span.first..=shot.span.last {
    after.frames.row((before.next_shot, number)) is some(frame) and frame.is_new_at(revision)
  }
}

fn add_frames(
  edit state: State,
  shot: ShotId,
  span: Span,
  revision: Revision,
  view_count: ViewCount,
  levels: Levels,
) {
  // It fills the span, and replaces nothing.
  claim every key: FrameKey {
    if key.0 == shot and span.first <= key.1 <= span.last {
      (old state).frames.row(key) is none
        and state.frames.row(key) is some(frame)
        and frame.is_new_at(revision)
        and frame.view_count == view_count
        and frame.level == levels.level_of(key.1)
    } else {
      state.frames.row(key) == (old state).frames.row(key)
    }
  }

  for number in span.first..span.last + 1 {
    state.frames.insert((shot, number), Frame(revision, view_count, levels.at(number)))
  }
}

// Moves a range of a shot's frames to a revision, and returns how many that requeued. Frames that
// already have that revision are left alone, so it's safe to repeat an edit.
pub fn edit_shot(
  edit state: State,
  show: Name,
  name: Name,
  span: Span,
  revision: Revision,
) -> Size {
  claim if succeeds and (old state).is_valid() { state.is_valid() }
  claim if (old state).is_valid() { succeeds == can_edit(old state, show, name, span, revision) }
  claim if succeeds and (old state).is_valid() { has_tallies_of_edit(old state, state, show, name) }

  (id, shot) = state.find_shot(show, name) else fail Rejection.missing
  if not shot.span.has(span.first) or not shot.span.has(span.last) { fail Rejection.outside }
  requeued = revise_frames(edit state, id, span, revision)
  if requeued > 0 { state.clear_tallies(id) }
  requeued
}

// Whether the shot has all of those frames, and none has a newer revision.
pub spec fn can_edit(state: State, show: Name, name: Name, span: Span, revision: Revision) -> Bool {
  any id: ShotId {
    state.is_named(id, show, name) and every number in span.first..=span.last {
      state.frames.row((id, number)) is some(frame) and frame.revision <= revision
    }
  }
}

pub spec fn is_edited(
  before: State,
  after: State,
  show: Name,
  name: Name,
  span: Span,
  revision: Revision,
) -> Bool {
  identical(after, State { ..before, frames: after.frames, tallies: after.tallies })
    and every key: FrameKey {
      if before.is_named(key.0, show, name) and span.has(key.1) {
        is_revised(before.frames.row(key), after.frames.row(key), revision)
      } else {
        after.frames.row(key) == before.frames.row(key)
      }
    }
}

// Whether the shot's tallies are cleared if any frame has changed, and are otherwise as they were.
pub spec fn has_tallies_of_edit(before: State, after: State, show: Name, name: Name) -> Bool {
  if any key: FrameKey { after.frames.row(key) != before.frames.row(key) } {
    after.clears_tallies_of(before, show, name)
  } else {
    identical(after.tallies, before.tallies)
  }
}

spec fn is_revised(was: Frame?, now: Frame?, revision: Revision) -> Bool {
  (some(earlier), some(later)) = (was, now) else return false
  if earlier.revision == revision { return later == earlier }
  earlier.revision < revision
    and later.is_new_at(revision)
    and later.view_count == earlier.view_count
    and later.level == earlier.level
}

fn revise_frames(edit state: State, shot: ShotId, span: Span, revision: Revision) -> Size {
  // An edit never touches a frame outside its range, in this shot or any other.
  claim every key: FrameKey {
    (key.0 == shot and span.first <= key.1 <= span.last)
      or identical(state.frames.row(key), (old state).frames.row(key))
  }

  // Each frame inside starts again at the revision, unless it already had it.
  claim if succeeds {
    every key: FrameKey {
      if key.0 == shot and span.first <= key.1 <= span.last {
        is_revised((old state).frames.row(key), state.frames.row(key), revision)
      }
    }
  }

  claim if succeeds {
    (result > 0) == any key: FrameKey { state.frames.row(key) != (old state).frames.row(key) }
  }

  claim if fails {
    any number in span.first..=span.last {
      (old state).frames.row((shot, number)) is some(frame) and frame.revision > revision
    }
  }

  var requeued = 0
  for number in span.first..span.last + 1 {
    var frame = state.frame((shot, number))
    if frame.revision > revision { fail Rejection.stale }
    if frame.revision == revision { continue }
    frame.revise(revision)
    state.frames.put((shot, number), frame)
    requeued += 1
  }

  requeued
}

// Clears the failures of a shot's frames, and returns how many frames had any.
pub fn retry_shot(edit state: State, show: Name, name: Name) -> Size {
  claim if succeeds and (old state).is_valid() { state.is_valid() }

  (id, _) = state.find_shot(show, name) else fail Rejection.missing
  state.clear_tallies(id)
  clear_failures(edit state, id)
}

// Whether that shot's frames have no failures, and nothing else has changed but the tallies.
pub spec fn is_retried(before: State, after: State, show: Name, name: Name) -> Bool {
  identical(after, State { ..before, frames: after.frames, tallies: after.tallies })
    and every key: FrameKey {
      if before.is_named(key.0, show, name) and before.frames.row(key) is some(frame) {
        after.frames.row(key) == frame.without_failures()
      } else {
        after.frames.row(key) == before.frames.row(key)
      }
    }
}

fn clear_failures(edit state: State, shot: ShotId) -> Size {
  claim every key: FrameKey {
    if key.0 == shot and (old state).frames.row(key) is some(frame) {
      state.frames.row(key) == frame.without_failures()
    } else {
      state.frames.row(key) == (old state).frames.row(key)
    }
  }

  failed = state.failed_frames(shot)
  prove every key: FrameKey {
    failed.has(key) == (key.0 == shot and state.has_failure(key))
  }

  for at, key in failed {
    invariant every other: FrameKey {
      if failed[..at].has(other) and (old state).frames.row(other) is some(frame) {
        state.frames.row(other) == frame.without_failures()
      } else {
        state.frames.row(other) == (old state).frames.row(other)
      }
    }

    state.edit_frame(key, frame => frame.clear_failures())
  }

  failed.size
}

pub fn set_level(edit state: State, show: Name, level: Level, asked: Span?) {
  claim if succeeds and (old state).is_valid() { state.is_valid() }
  claim if succeeds and (old state).is_valid() {
    (old state).part_meant(show, asked) is some(part)
      and is_level_set(old state, state, show, level, part)
  }

  part = state.part_of(show, asked)
  levels = state.levels_of(show).with_level(part, level)
  if levels.ranges.size > max_ranges { fail Rejection.full }
  state.levels.put(show, levels)
  set_levels_in_show(edit state, show, part, level)
}

// Whether that part of the show has the level, as do its frames, and nothing else has changed.
pub spec fn is_level_set(
  before: State,
  after: State,
  show: Name,
  level: Level,
  part: Span,
) -> Bool {
  identical(after, State { ..before, levels: after.levels, frames: after.frames })
    and after.levels.differs_only_at(before.levels, show)
    and (every number: FrameNumber {
      after.level_in(show, number)
        == if part.has(number) { level } else { before.level_in(show, number) }
    })
    and are_frames_set(before, after, show, level, part)
}

spec fn are_frames_set(before: State, after: State, show: Name, level: Level, part: Span) -> Bool {
  every key: FrameKey {
    if before.is_in_part(key, show, part) and before.frames.row(key) is some(frame) {
      after.frames.row(key) == frame.with_level(level)
    } else {
      after.frames.row(key) == before.frames.row(key)
    }
  }
}

fn set_levels_in_show(edit state: State, show: Name, part: Span, level: Level) {
  claim if (old state).has_valid_shots() { are_frames_set(old state, state, show, level, part) }
  claim every key: FrameKey {
    state.frames.row(key)?.run == (old state).frames.row(key)?.run
  }

  shots = state.shots_of(show)
  for at, (id, shot) in shots {
    invariant if (old state).has_valid_shots() {
      every key: FrameKey {
        if (any i in 0..at { shots[i].0 == key.0 })
            and part.has(key.1)
            and (old state).frames.row(key) is some(frame) {
          state.frames.row(key) == frame.with_level(level)
        } else {
          state.frames.row(key) == (old state).frames.row(key)
        }
      }
    }

    if shot.span.overlap(part) is some(span) { set_levels_in_shot(edit state, id, span, level) }
  }
}

fn set_levels_in_shot(edit state: State, shot: ShotId, span: Span, level: Level) {
  claim every key: FrameKey {
    if key.0 == shot and span.has(key.1) and (old state).frames.row(key) is some(frame) {
      state.frames.row(key) == frame.with_level(level)
    } else {
      state.frames.row(key) == (old state).frames.row(key)
    }
  }

  for number in span.first..span.last + 1 {
    var frame = state.frame((shot, number))
    if frame.level == level { continue }
    frame.set_level(level)
    state.frames.put((shot, number), frame)
  }
}

// Removes a shot, with its frames and the runs that are rendering it.
pub fn drop_shot(edit state: State, show: Name, name: Name) {
  claim if succeeds and (old state).is_valid() { state.is_valid() }

  (id, _) = state.find_shot(show, name) else fail Rejection.missing
  drop_runs(edit state, id)
  _ = state.frames.remove_range(:under(id))
  state.clear_tallies(id)
  state.shots.remove(id)
}

// Whether that shot is gone with its frames and its runs, and all the others are as they were.
pub spec fn is_dropped(before: State, after: State, show: Name, name: Name) -> Bool {
  (every id: ShotId {
    after.shots.row(id) == if before.is_named(id, show, name) { none } else { before.shots.row(id) }
  })
    and (every key: FrameKey {
      after.frames.row(key)
        == if before.is_named(key.0, show, name) { none } else { before.frames.row(key) }
    })
    and every machine: Text {
      after.runs.row(machine)
        == if before.runs.row(machine) is some(run) and before.is_named(run.shot, show, name) {
          none
        } else {
          before.runs.row(machine)
        }
    }
}

fn drop_runs(edit state: State, shot: ShotId) {
  claim every machine: Text {
    if (old state).runs.row(machine)?.shot == shot {
      state.runs.row(machine) is none
    } else {
      state.runs.row(machine) == (old state).runs.row(machine)
    }
  }

  for machine in state.runs.all().keys() {
    if state.runs.get(machine)?.shot == shot { state.runs.remove(machine) }
  }
}

pub fn drop_show(edit state: State, name: Name) {
  if not state.shows.has(name) { fail Rejection.missing }
  if not state.shots_of(name).is_empty() { fail Rejection.used }
  state.shows.remove(name)
  state.levels.remove(name)
}
