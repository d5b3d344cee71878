// Answers the requests that only read.
part report_rules

import ./passes { Pass }
import ./playback
import ./protocol { listing, Query, views_text }
import ./rejection { Rejection }
import ./runs
import ./state { State }
import ./terms { FrameNumber, Name, ShotId, Span }

const max_stretches = 1_000  // in one reply

pub fn answer(state: State, query: Query) -> Text {
  // A report on a part that the show has is never refused, and is true of that show's own frames.
  claim if query is :preview(show, asked) {
    if part_meant(state, show, asked) is some(part) {
      succeeds and any finest: Pass? {
        result == preview_text(finest) and is_finest_preview(state, show, part, finest)
      }
    } else {
      fails
    }
  }

  claim if query is :stretches(show, shortest, asked) {
    if part_meant(state, show, asked) is some(part) {
      succeeds and any listed: List<Span> {
        result == stretches_text(listed) and are_stretches(state, show, part, shortest, listed)
      }
    } else {
      fails
    }
  }

  match query {
    :shows => list_shows(state)
    :runs => list_runs(state)
    :shots(show) => list_shots(state, show)
    :frame(show, number) => describe_frame(state, show, number)
    :preview(show, part) => preview_text(finest_preview(state, show, part_of(state, show, part)))
    :stretches(show, shortest, part) =>
      stretches_text(find_stretches(state, show, shortest, part_of(state, show, part)))
  }
}

fn list_shows(state: State) -> Text {
  shows = state.shows.all().to_list()
  listing(shows.map(((name, show)) => "{name} {show.length} {show.view_count}"))
}

fn list_runs(state: State) -> Text {
  listing(state.runs.all().to_list().map(((machine, run)) => {
    shot = state.shot(run.shot)
    "{machine} {Int(run.id)} {shot.show} {shot.name} {runs.frames_left(state, run).size}"
  }))
}

fn list_shots(state: State, show: Name) -> Text {
  _ = state.show(show)
  listing(state.shots_of(show).map(((id, shot)) => {
    var ready = 0
    for row in state.frames.all().under(id) {
      if row.value().is_ready() { ready += 1 }
    }

    "{shot.name} {shot.span.first} {shot.span.last} {shot.scene} {ready}"
  }))
}

fn describe_frame(state: State, show: Name, number: FrameNumber) -> Text {
  if number >= state.show(show).length { fail Rejection.outside }
  (id, shot) = state.shot_in(show, Span { first: number, last: number }) else fail Rejection.missing
  frame = state.frame((id, number))
  if frame.is_ready() { return "OK {shot.name} {frame.revision} ready" }
  stage = if frame.is_waiting() { "waiting" } else { "rendering" }
  "OK {shot.name} {frame.revision} {stage} {views_text(frame.missing_views())}"
}

fn finest_preview(state: State, show: Name, part: Span) -> Pass? {
  claim is_finest_preview(state, show, part, result)

  playback.finest_preview(readiness(state, show, part), part)
}

fn preview_text(finest: Pass?) -> Text {
  if finest is some(pass) { "OK {passes.spacing_of(pass)}" } else { "OK none" }
}

fn find_stretches(state: State, show: Name, shortest: Int, part: Span) -> List<Span> {
  claim are_stretches(state, show, part, shortest, result)

  all = playback.stretches(readiness(state, show, part), part)
  prove every stretch in all { is_stretch(state, show, part, stretch) }
  prove every stretch: Span {
    if is_stretch(state, show, part, stretch) { all.has(stretch) }
  } by {
    prove any found in all { found.has(stretch.first) }
    prove every found in all {
      if found.has(stretch.first) { found == stretch }
    }
  }

  long = all.filter(stretch => stretch.length() >= shortest)
  prove every i in 0..all.size {
    every j in 0..i { all[j].last < all[i].first }
  }

  prove every i in 0..long.size {
    every j in 0..i { long[j].last < long[i].first }
  }

  long.first_items(max_stretches)
}

fn stretches_text(stretches: [Span]) -> Text {
  listing(stretches.map(stretch => "{stretch.first} {stretch.last}"))
}

// A report is on the whole show unless it's asked for a part.
fn part_of(state: State, show: Name, asked: Span?) -> Span {
  length = state.show(show).length
  part = asked else Span { first: 0, last: length - 1 }
  if part.last >= length { fail Rejection.outside }
  part
}

// Says, by number, whether each frame in the part is ready. One that no shot has isn't.
fn readiness(state: State, show: Name, part: Span) -> List<Bool> {
  claim result.size == part.last + 1
  claim every number in part.first..=part.last { result[number] == is_ready(state, show, number) }

  var ready = List.filled(part.last + 1, false)
  shots = state.shots_of(show)
  for at, (id, _) in shots {
    invariant ready.size == part.last + 1
    invariant every number in part.first..=part.last {
      not ready[number] or is_ready(state, show, number)
    }

    invariant every i in 0..at {
      every number in part.first..=part.last {
        if state.frames.row((shots[i].0, number)) is some(frame) and frame.is_ready() {
          ready[number]
        }
      }
    }

    mark_ready(edit ready, state, id, part)
  }

  ready
}

fn mark_ready(edit ready: [Bool], state: State, shot: ShotId, part: Span) {
  require part.last < ready.size
  claim every number in part.first..=part.last {
    ready[number]
      == ((old ready)[number]
        or (state.frames.row((shot, number)) is some(frame) and frame.is_ready()))
  }

  for row in state.frames.all().from((shot, part.first)).through((shot, part.last)) {
    invariant every number in part.first..=part.last {
      ready[number]
        == ((old ready)[number]
          or (_rest.rows_left().get((shot, number)) is none
            and state.frames.row((shot, number)) is some(frame)
            and frame.is_ready()))
    }

    if row.value().is_ready() { ready[row.key().1] = true }
  }
}
