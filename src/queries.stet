// Answers the requests that only read.
import ./passes
import ./playback
import ./protocol { listing, Query, views_text }
import ./rejection { Rejection }
import ./runs
import ./state { State }
import ./terms { FrameNumber, Name, Span }

const max_stretches = 1_000  // in one reply

pub fn answer(state: State, query: Query) -> Text {
  match query {
    :shows => list_shows(state)
    :runs => list_runs(state)
    :shots(show) => list_shots(state, show)
    :frame(show, number) => describe_frame(state, show, number)
    :preview(show, part) => describe_preview(state, show, part_of(state, show, part))
    :stretches(show, shortest, part) =>
      list_stretches(state, show, shortest, part_of(state, show, part))
  }
}

fn list_shows(state: State) -> Text {
  shows = state.shows.all().to_list()
  listing(shows.map(((name, show)) => "{name} {show.length} {show.view_count}"))
}

fn list_runs(state: State) -> Text {
  listing(state.runs.all().to_list().map(((machine, run)) => {
    shot = state.shot(run.shot)
    "{machine} {Int(run.id)} {shot.show} {shot.name} {runs.frames_left(state, run).size}"
  }))
}

fn list_shots(state: State, show: Name) -> Text {
  _ = state.show(show)
  listing(state.shots_of(show).map(((id, shot)) => {
    var ready = 0
    for row in state.frames.all().under(id) {
      if row.value().is_ready() { ready += 1 }
    }

    "{shot.name} {shot.span.first} {shot.span.last} {shot.scene} {ready}"
  }))
}

fn describe_frame(state: State, show: Name, number: FrameNumber) -> Text {
  if number >= state.show(show).length { fail Rejection.outside }
  (id, shot) = state.shot_in(show, Span { first: number, last: number }) else fail Rejection.missing
  frame = state.frame((id, number))
  if frame.is_ready() { return "OK {shot.name} {frame.revision} ready" }
  stage = if frame.is_waiting() { "waiting" } else { "rendering" }
  "OK {shot.name} {frame.revision} {stage} {views_text(frame.missing_views())}"
}

fn describe_preview(state: State, show: Name, part: Span) -> Text {
  pass = playback.finest_preview(readiness(state, show, part), part) else return "OK none"
  "OK {passes.spacing_of(pass)}"
}

fn list_stretches(state: State, show: Name, shortest: Int, part: Span) -> Text {
  var stretches = playback.stretches(readiness(state, show, part), part)
  stretches.retain(stretch => stretch.length() >= shortest)
  listing(stretches.first_items(max_stretches).map(stretch => "{stretch.first} {stretch.last}"))
}

// A report is on the whole show unless it's asked for a part.
fn part_of(state: State, show: Name, asked: Span?) -> Span {
  length = state.show(show).length
  part = asked else Span { first: 0, last: length - 1 }
  if part.last >= length { fail Rejection.outside }
  part
}

// Says, by number, whether each frame in the part is ready. One that no shot has isn't.
fn readiness(state: State, show: Name, part: Span) -> List<Bool> {
  var ready = List.filled(part.last + 1, false)
  for (id, _) in state.shots_of(show) {
    for row in state.frames.all().from((id, part.first)).through((id, part.last)) {
      ready[row.key().1] = row.value().is_ready()
    }
  }

  ready
}
