// What's true of the whole queue between changes. It's true of an empty queue, and `State.rules`
// has every change prove that it stays true. None of this runs.
part of state

pub proof fn empty_queue_is_valid() { claim State {}.has_valid_shots() }

pub spec fn State.has_valid_shots(self) -> Bool {
  @shots_fit_shows() and @shots_are_apart() and @frames_match_shots()
}

spec fn State.shots_fit_shows(self) -> Bool {
  every id: ShotId {
    if @shots.row(id) is some(shot) {
      @shows.row(shot.show) is some(show) and shot.span.last < show.length
    }
  }
}

// No two shots of a show share a frame number or a name.
spec fn State.shots_are_apart(self) -> Bool {
  every id: ShotId {
    every other_id: ShotId {
      if id != other_id
          and @shots.row(id) is some(shot)
          and @shots.row(other_id) is some(other)
          and shot.show == other.show {
        shot.name != other.name
          and (shot.span.last < other.span.first or other.span.last < shot.span.first)
      }
    }
  }
}

// The frames are just those in the shots' spans, and each needs all the views of its show.
spec fn State.frames_match_shots(self) -> Bool {
  every key: FrameKey {
    if @shots.row(key.0) is some(shot) and shot.span.has(key.1) {
      @frames.row(key) is some(frame) and frame.view_count == @shows.row(shot.show)?.view_count
    } else {
      @frames.row(key) is none
    }
  }
}
