// What artists do to the queue. Each function edits a draft of the State, which is discarded if it
// fails.
import ./rejection { Rejection }
import ./state { Show, State }
import ./terms { Name }

const max_shows = 1_000

pub fn add_show(edit state: State, name: Name, show: Show) {
  if state.shows.has(name) { fail Rejection.exists }
  if state.shows.size() >= max_shows { fail Rejection.full }
  state.shows.insert(name, show)
}
