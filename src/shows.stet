// What artists do to the queue. Each function edits a draft of the State, which is discarded if it
// fails.
import ./frames { Frame }
import ./rejection { Rejection }
import ./state { Shot, Show, State }
import ./terms { Name, Revision, ShotId }

const max_shows = 1_000
const max_shots = 10_000
const max_frames = 1_000_000

// A shot is written in one change, which other writers wait for. A longer take can be submitted as
// several shots of one scene.
const max_shot_length = 50_000

pub fn add_show(edit state: State, name: Name, show: Show) {
  if state.shows.has(name) { fail Rejection.exists }
  if state.shows.size() >= max_shows { fail Rejection.full }
  state.shows.insert(name, show)
}

pub fn add_shot(edit state: State, shot: Shot, revision: Revision) {
  show = state.show(shot.show)
  if shot.span.last >= show.length { fail Rejection.outside }
  if shot.span.length() > max_shot_length { fail Rejection.bad }
  if state.find_shot(shot.show, shot.name) is not none { fail Rejection.exists }
  if state.shots_of(shot.show).any(((_, other)) => other.span.overlaps(shot.span)) {
    fail Rejection.overlap
  }

  if state.shots.size() >= max_shots or state.frames.size() + shot.span.length() > max_frames {
    fail Rejection.full
  }

  id = state.next_shot
  state.next_shot = ShotId(Int(id) + 1)
  state.shots.insert(id, shot)
  for number in shot.span.first..=shot.span.last {
    state.frames.insert((id, number), Frame(revision, show.view_count))
  }
}
