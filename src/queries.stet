// Answers the requests that only read.
import ./protocol { listing, Query, views_text }
import ./rejection { Rejection }
import ./runs
import ./state { State }
import ./terms { FrameNumber, Name }

pub fn answer(state: State, query: Query) -> Text {
  match query {
    :shows => list_shows(state)
    :runs => list_runs(state)
    :shots(show) => list_shots(state, show)
    :frame(show, number) => describe_frame(state, show, number)
  }
}

fn list_shows(state: State) -> Text {
  shows = state.shows.all().to_list()
  listing(shows.map(((name, show)) => "{name} {show.length} {show.view_count}"))
}

fn list_runs(state: State) -> Text {
  listing(state.runs.all().to_list().map(((machine, run)) => {
    shot = state.shot(run.shot)
    "{machine} {Int(run.id)} {shot.show} {shot.name} {runs.frames_left(state, run).size}"
  }))
}

fn list_shots(state: State, show: Name) -> Text {
  _ = state.show(show)
  listing(state.shots_of(show).map(((id, shot)) => {
    var ready = 0
    for row in state.frames.all().under(id) {
      if row.value().is_ready() { ready += 1 }
    }

    "{shot.name} {shot.span.first} {shot.span.last} {shot.scene} {ready}"
  }))
}

fn describe_frame(state: State, show: Name, number: FrameNumber) -> Text {
  if number >= state.show(show).length { fail Rejection.outside }
  (id, shot) = state.shots_of(show).first_where(((_, each)) => each.span.has(number))
    else fail Rejection.missing
  frame = state.frame((id, number))
  if frame.is_ready() { return "OK {shot.name} {frame.revision} ready" }
  stage = if frame.is_waiting() { "waiting" } else { "rendering" }
  "OK {shot.name} {frame.revision} {stage} {views_text(frame.missing_views())}"
}
