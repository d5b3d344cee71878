// Answers the requests that only read.
part report_rules

import ./eta { Estimate }
import ./frames { Frame }
import ./levels { Levels }
import ./passes { Pass }
import ./playback
import ./protocol { listing, Query, views_text }
import ./rejection { Rejection }
import ./runs
import ./state { FrameKey, Shot, State }
import ./terms { FrameNumber, Name, ShotId, Span }

const max_lines = 1_000  // in a reply to STRETCHES or FAILED

pub fn answer(state: State, query: Query, now: MonotonicTime) -> Text {
  // A report on a part that the show has is never refused, and is true of that show's own frames.
  claim if query is :preview(show, asked) {
    if state.part_meant(show, asked) is some(part) {
      succeeds and any finest: Pass? {
        result == preview_text(finest) and is_finest_preview(state, show, part, finest)
      }
    } else {
      fails
    }
  }

  claim if query is :stretches(show, shortest, asked) {
    if state.part_meant(show, asked) is some(part) {
      succeeds and any listed: List<Span> {
        result == stretches_text(listed) and are_stretches(state, show, part, shortest, listed)
      }
    } else {
      fails
    }
  }

  claim if query is :failed(show, asked) and state.has_valid_shots() {
    if state.part_meant(show, asked) is some(part) {
      succeeds and any listed: List<FailedFrame> {
        result == failed_text(listed) and are_failed_frames(state, show, part, listed)
      }
    } else {
      fails
    }
  }

  claim if query is :shots(show) and state.shows.row(show) is not none and state.has_valid_shots() {
    succeeds and any listed: List<Progress> {
      result == shots_text(listed) and is_progress(state, show, listed)
    }
  }

  claim if query is :priorities(show) and state.shows.row(show) is not none {
    succeeds and any levels: Levels {
      result == priorities_text(levels)
        and every number: FrameNumber { levels.level_of(number) == state.level_in(show, number) }
    }
  }

  // FRAME describes the frame that the show has at that number.
  claim if query is :frame(show, number) and state.has_valid_shots() {
    every id: ShotId {
      if state.shots.row(id) is some(shot)
          and shot.show == show
          and state.frames.row((id, number)) is some(frame) {
        succeeds and result == frame_text(shot.name, frame)
      }
    }
  }

  match query {
    :shows => list_shows(state)
    :runs => list_runs(state)
    :shots(show) => shots_text(progress_of(state, show))
    :frame(show, number) => describe_frame(state, show, number)
    :preview(show, part) => preview_text(finest_preview(state, show, state.part_of(show, part)))
    :stretches(show, shortest, part) =>
      stretches_text(find_stretches(state, show, shortest, state.part_of(show, part)))
    :failed(show, part) => failed_text(find_failed(state, show, state.part_of(show, part)))
    :priorities(show) => list_priorities(state, show)
    :eta(show, part) => eta_text(eta.estimate(state, show, state.part_of(show, part), now))
  }
}

fn list_shows(state: State) -> Text {
  shows = state.shows.all().to_list()
  listing(shows.map(((name, show)) => "{name} {show.length} {show.view_count}"))
}

fn list_runs(state: State) -> Text {
  listing(state.runs.all().to_list().map(((machine, run)) => {
    shot = state.shot(run.shot)
    "{machine} {Int(run.id)} {shot.show} {shot.name} {runs.frames_left(state, run).size}"
  }))
}

data Progress { id: ShotId, shot: Shot, ready: Size }

fn progress_of(state: State, show: Name) -> List<Progress> {
  claim succeeds == (state.shows.row(show) is not none)
  claim if succeeds and state.has_valid_shots() { is_progress(state, show, result) }

  _ = state.show(show)
  state.shots_of(show).map(((id, shot)) => Progress { id, shot, ready: count_ready(state, id) })
}

fn shots_text(shots: [Progress]) -> Text {
  listing(shots.map(each => {
    shot = each.shot
    "{shot.name} {shot.span.first} {shot.span.last} {shot.scene} {each.ready}"
  }))
}

fn count_ready(state: State, id: ShotId) -> Size {
  claim if state.has_valid_shots() and state.shots.row(id) is some(shot) {
    result == ready_between(state, id, shot.span.first, shot.span.last + 1)
  }

  var ready = 0

  // The walk meets each number of the shot's span in turn, and `next` is the one that it's up to.
  spec first = Int(state.shots.row(id)?.span.first else 0)
  spec is_known = state.has_valid_shots() and state.shots.row(id) is not none
  spec var next = first
  for row in state.frames.all().under(id) {
    invariant if is_known {
      first <= next <= (state.shots.row(id)?.span.last else 0) + 1
        and ready == ready_between(state, id, first, next)
        and every key: FrameKey {
          (_rest.rows_left().get(key) is not none)
            == (key.0 == id and key.1 >= next and state.frames.row(key) is not none)
        }
    }

    prove if is_known {
      row.key().1 >= next and state.frames.row((id, next)) is not none
    }

    prove if is_known { row.key().1 == next }
    if row.value().is_ready() { ready += 1 }
    spec next += 1
  }

  prove if is_known and next < terms.max_show_length { state.frames.row((id, next)) is none }
  ready
}

fn describe_frame(state: State, show: Name, number: FrameNumber) -> Text {
  if number >= state.show(show).length { fail Rejection.outside }
  (id, shot) = state.shot_in(show, Span { first: number, last: number }) else fail Rejection.missing
  frame_text(shot.name, state.frame((id, number)))
}

fn frame_text(shot: Name, frame: Frame) -> Text {
  if frame.is_ready() { return "OK {shot} {frame.revision} ready" }
  stage = if frame.is_set_aside() {
    "aside"
  } else if frame.is_waiting() {
    "waiting"
  } else if frame.is_paused() {
    "paused"
  } else {
    "rendering"
  }

  "OK {shot} {frame.revision} {stage} {views_text(frame.missing_views())}"
}

fn finest_preview(state: State, show: Name, part: Span) -> Pass? {
  claim is_finest_preview(state, show, part, result)

  playback.finest_preview(readiness(state, show, part), part)
}

fn preview_text(finest: Pass?) -> Text {
  if finest is some(pass) { "OK {passes.spacing_of(pass)}" } else { "OK none" }
}

fn find_stretches(state: State, show: Name, shortest: Int, part: Span) -> List<Span> {
  claim are_stretches(state, show, part, shortest, result)

  all = playback.stretches(readiness(state, show, part), part)
  prove every stretch: Span {
    if is_stretch(state, show, part, stretch) { all.has(stretch) }
  }

  long = all.filter(stretch => stretch.length() >= shortest)
  long.first_items(max_lines)
}

fn stretches_text(stretches: [Span]) -> Text {
  listing(stretches.map(stretch => "{stretch.first} {stretch.last}"))
}

data FailedFrame { key: FrameKey, shot: Name, machines: List<Text> }

fn find_failed(state: State, show: Name, part: Span) -> List<FailedFrame> {
  claim if state.has_valid_shots() { are_failed_frames(state, show, part, result) }

  var found = List<FailedFrame>()
  shots = state.shots_of(show)
  for at, (id, _) in shots {
    invariant found.size <= 1_000
      and every each in found { is_failed_frame(state, show, part, each) }

    invariant if state.has_valid_shots() {
      every i in 0..at {
        every key: FrameKey {
          if key.0 == shots[i].0 and has_failed(state, show, part, key) { accounts_for(found, key) }
        }
      }
    }

    invariant every each in found {
      any i in 0..at { each.key.0 == shots[i].0 }
    }

    found.append(failed_frames_of(state, id, part, max_lines - found.size))
  }

  found
}

// Returns the first of a shot's frames in the part that have a failure.
fn failed_frames_of(state: State, id: ShotId, part: Span, limit: Size) -> List<FailedFrame> {
  claim result.size <= limit
  claim every each in result {
    each.key.0 == id
      and state.shots.row(id) is some(shot)
      and is_failed_frame(state, shot.show, part, each)
  }

  claim every key: FrameKey {
    if key.0 == id and part.has(key.1) and state.has_failure(key) {
      (any each in result { each.key == key })
        or (result.size == limit and every each in result { each.key.1 < key.1 })
    }
  }

  shot = state.shot(id).name
  failed = state.failed_frames(id).filter(key => part.has(key.1))
  failed.first_items(limit)
    .map(key => FailedFrame { key, shot, machines: state.frame(key).failures })
}

fn failed_text(failed: [FailedFrame]) -> Text {
  listing(failed.map(each => "{each.key.1} {each.shot} {each.machines.join(",")}"))
}

fn list_priorities(state: State, show: Name) -> Text {
  _ = state.show(show)
  priorities_text(state.levels_of(show))
}

fn priorities_text(levels: Levels) -> Text {
  listing(levels.ranges.map(range => "{range.span.first} {range.span.last} {range.level}"))
}

fn eta_text(estimate: Estimate) -> Text {
  seconds = estimate.seconds.map(known => "{known}") else "unknown"
  "OK {estimate.live} {estimate.stuck} {estimate.work} {seconds}"
}

// Says, by number, whether each frame in the part is ready. One that no shot has isn't.
fn readiness(state: State, show: Name, part: Span) -> List<Bool> {
  claim result.size == part.last + 1
  claim every number in part.first..=part.last { result[number] == is_ready(state, show, number) }

  var ready = List.filled(part.last + 1, false)
  shots = state.shots_of(show)
  for at, (id, _) in shots {
    invariant every number in part.first..=part.last {
      not ready[number] or is_ready(state, show, number)
    }

    invariant every i in 0..at {
      every number in part.first..=part.last {
        if has_ready_frame(state, shots[i].0, number) { ready[number] }
      }
    }

    mark_ready(edit ready, state, id, part)
  }

  ready
}

fn mark_ready(edit ready: [Bool], state: State, shot: ShotId, part: Span) {
  require part.last < ready.size
  claim every number in part.first..=part.last {
    ready[number] == ((old ready)[number] or has_ready_frame(state, shot, number))
  }

  for row in state.frames.all().from((shot, part.first)).through((shot, part.last)) {
    invariant every number in part.first..=part.last {
      ready[number]
        == ((old ready)[number]
          or (_rest.rows_left().get((shot, number)) is none
            and has_ready_frame(state, shot, number)))
    }

    if row.value().is_ready() { ready[row.key().1] = true }
  }
}
