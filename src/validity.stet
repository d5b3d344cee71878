// What's true of the whole queue between changes. It's true of an empty queue, and `State.rules`
// has every change prove that it stays true. None of this runs.
part of state

pub spec fn State.is_valid(self) -> Bool {
  @has_valid_shots() and @has_valid_runs() and @has_valid_failures() and @has_valid_levels()
}

pub proof fn empty_queue_is_valid() { claim State {}.is_valid() }

// ## Shots

pub spec fn State.has_valid_shots(self) -> Bool {
  Int(@next_shot) >= 1 and @shots_fit_shows() and @shots_are_apart() and @frames_match_shots()
}

spec fn State.shots_fit_shows(self) -> Bool {
  every id: ShotId {
    if @shots.row(id) is some(shot) {
      Int(id) >= 1 and @shows.row(shot.show) is some(show) and shot.span.last < show.length
    }
  }
}

// No two shots of a show share a frame number or a name.
spec fn State.shots_are_apart(self) -> Bool {
  every id: ShotId {
    every other_id: ShotId {
      if id != other_id
          and @shots.row(id) is some(shot)
          and @shots.row(other_id) is some(other)
          and shot.show == other.show {
        shot.name != other.name
          and (shot.span.last < other.span.first or other.span.last < shot.span.first)
      }
    }
  }
}

// The frames are just those in the shots' spans, and each needs all the views of its show.
spec fn State.frames_match_shots(self) -> Bool {
  every key: FrameKey {
    if @shots.row(key.0) is some(shot) and shot.span.has(key.1) {
      @frames.row(key) is some(frame) and frame.view_count == @shows.row(shot.show)?.view_count
    } else {
      @frames.row(key) is none
    }
  }
}

// ## Runs

pub spec fn State.has_valid_runs(self) -> Bool {
  @runs_fit_shots() and @run_ids_are_unique() and @no_frame_is_forgotten()
}

spec fn State.runs_fit_shots(self) -> Bool {
  every machine: Text {
    if @runs.row(machine) is some(run) {
      @shots.row(run.shot) is some(shot) and every number in run.frames { shot.span.has(number) }
    }
  }
}

// A frame is marked with one id, so this is why no two machines have it at once.
spec fn State.run_ids_are_unique(self) -> Bool {
  every machine: Text {
    if @runs.row(machine) is some(run) {
      Int(run.id) < Int(@next_run)
        and every other: Text { other == machine or @runs.row(other)?.id != run.id }
    }
  }
}

// A frame that isn't ready, waiting, paused or set aside is in a machine's run, at its current
// revision.
spec fn State.no_frame_is_forgotten(self) -> Bool {
  every key: FrameKey {
    if @frames.row(key) is some(frame) and not frame.is_ready() and frame.run is not none {
      any machine: Text { @runs.row(machine) is some(run) and run.lists(key, frame) }
    }
  }
}

// ## Levels

// Only a show that exists has levels, and each frame has the one that its show gives its number.
pub spec fn State.has_valid_levels(self) -> Bool {
  (every show: Name { @levels.row(show) is none or @shows.row(show) is not none })
    and every key: FrameKey {
      if @shots.row(key.0) is some(shot) and @frames.row(key) is some(frame) {
        frame.level == @level_in(shot.show, key.1)
      }
    }
}

// ## Failures

// No frame has more than five failures. It only has more than two from one machine if it's set
// aside, and two others have failed it too. One that's out with a machine has room for another
// from it.
spec fn State.has_valid_failures(self) -> Bool {
  every key: FrameKey {
    if @frames.row(key) is some(frame) {
      frame.failures.size <= 5 and every machine: Text {
        (frame.failures_by(machine) <= 2
            or (frame.is_set_aside() and frame.has_failed_two_besides(machine)))
          and not (@is_out_with(machine, key) and (frame.is_set_aside() or frame.bars(machine)))
      }
    }
  }
}

pub proof fn two_machines_never_set_a_frame_aside(
  state: State,
  key: FrameKey,
  one: Str,
  other: Str,
) {
  claim if state.is_valid() and state.frames.row(key) is some(frame) and frame.is_set_aside() {
    any name in frame.failures { name != one and name != other }
  }

  if state.frames.row(key) is some(frame) { counts_of_two_names(frame.failures, one, other) }
}

proof fn counts_of_two_names(names: [Text], one: Str, other: Str) {
  claim if every name in names { name == one or name == other } {
    names.size <= names.count(name => name == one) + names.count(name => name == other)
  }

  if not names.is_empty() { counts_of_two_names(names[..names.size - 1], one, other) }
}
