// Estimates when a part of a show will be finished, from the speed of the whole farm.
import ./passes { Turn }
import ./state { State }
import ./terms { Name, Span }

const window = 30m    // The farm's speed is measured over this long.
const min_views = 10  // Fewer than this say too little about its speed.

pub data Estimate { live: Size, stuck: Size, work: Size, seconds: Int? }

pub fn estimate(state: State, show: Name, part: Span, now: MonotonicTime) -> Estimate {
  Survey { live, ready, last_turn } = survey(state, show, part)
  work = if last_turn is some(turn) { work_through(state, turn) } else { 0 }
  stuck = part.length() - live - ready
  Estimate { live, stuck, work, seconds: seconds_for(work, recent_speed(state, now)) }
}

// `last_turn` is the latest of any live frame.
data Survey { live: Size = 0, ready: Size = 0, last_turn: Turn? = none }

fn survey(state: State, show: Name, part: Span) -> Survey {
  var found = Survey {}
  for (id, _) in state.shots_of(show) {
    for row in state.frames.all().from((id, part.first)).through((id, part.last)) {
      frame = row.value()
      if frame.is_ready() { found.ready += 1 }
      if frame.is_live() {
        found.live += 1
        found.last_turn = max(found.last_turn else 0, passes.turn_of(frame.level, row.key().1))
      }
    }
  }

  found
}

// Counts the missing views of every show's live frames, up to and including those of a turn.
fn work_through(state: State, last_turn: Turn) -> Size {
  var work = 0
  for row in state.frames.all() {
    frame = row.value()
    if frame.is_live() and passes.turn_of(frame.level, row.key().1) <= last_turn {
      work += frame.missing_count()
    }
  }

  work
}

// ## The farm's speed

// So many views were confirmed, the oldest of them so many seconds ago.
data Speed { views: Size, seconds: Int }

fn seconds_for(work: Size, speed: Speed) -> Int? {
  claim (result is none) == (work > 0 and speed.views < 10)
  claim if work == 0 { result == 0 }

  // It's the least whole number that's enough.
  claim if work > 0 and result is some(seconds) {
    (seconds - 1) * speed.views < work * speed.seconds <= seconds * speed.views
  }

  if work == 0 { return 0 }
  if speed.views < min_views { return none }
  (work * speed.seconds).ceil_div(speed.views)
}

fn recent_speed(state: State, now: MonotonicTime) -> Speed {
  recent = state.views_by_second.all().from(window_start(now)).to_list()
  (oldest, _) = recent.first() else return Speed { views: 0, seconds: 0 }
  Speed { views: recent.sum(((_, views)) => views), seconds: second_of(now) - oldest }
}

// Notes that a view is newly confirmed, and forgets those that are too old to count.
pub fn count_view(edit state: State, now: MonotonicTime) {
  second = second_of(now)
  earlier = state.views_by_second.get(second) else 0
  if earlier == 0 {
    _ = state.views_by_second.remove_range(:before(window_start(now)))
  }

  state.views_by_second.put(second, earlier + 1)
}

fn second_of(time: MonotonicTime) -> Int { (time - MonotonicTime.distant_past()).seconds() }

// Returns the earliest second whose views still count.
fn window_start(now: MonotonicTime) -> Int { second_of(now) - window.seconds() + 1 }
