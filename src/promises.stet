// What each command promises, in terms of the State before and after it. The rules are those of
// NOTES.md. None of this runs.
part of commands

// ## Each of an artist's commands

spec fn artist_is_obeyed(
  command: ArtistCommand,
  before: State,
  after: State,
  is_accepted: Bool,
) -> Bool {
  match command {
    // Rule 1: a SHOT is saved as it was given, and its frames have no views.
    :add_shot(shot, revision) => if is_accepted { shows.is_added(before, after, shot, revision) }

    // Rule 3: an EDIT starts its own frames again, and doesn't so much as take another from its
    // machine.
    :edit_shot(show, shot, span, revision) => if before.is_valid() {
      is_accepted == shows.can_edit(before, show, shot, span, revision)
        and (not is_accepted or shows.is_edited(before, after, show, shot, span, revision))
    }

    // Rule 2: a DROP leaves every other shot as it was.
    :drop_shot(show, shot) => if is_accepted and before.is_valid() {
      shows.is_dropped(before, after, show, shot)
    }

    // Rule 9: a RECALL ends just that machine's run, and one that names a run is refused for any
    // other.
    :recall(machine, named) => is_accepted
        == (before.runs.row(machine) is some(run) and (named is none or named == run.id))
      and (not is_accepted or runs.is_given_up(before, after, machine))

    // Rule 2: a RETRY clears its shot's failures, and changes no view.
    :retry(show, shot) => if before.is_valid() {
      is_accepted == (any id: ShotId { before.is_named(id, show, shot) })
        and (not is_accepted or shows.is_retried(before, after, show, shot))
    }

    // Rules 10 and 4: a PRIORITY changes the levels in its part, and no view, revision, failure or
    // run. A paused frame waits again once its level is raised.
    :set_level(show, level, asked) => if is_accepted and before.is_valid() {
      before.part_meant(show, asked) is some(part)
        and shows.is_level_set(before, after, show, level, part)
        and resumes_raised_frames(before, after, show)
    }

    :add_show(_, _) | :drop_show(_) => true
  }
}

spec fn resumes_raised_frames(before: State, after: State, show: Name) -> Bool {
  every key: FrameKey {
    if before.is_paused(key)
        and after.level_in(show, key.1) > 0
        and after.shots.row(key.0)?.show == show {
      after.is_waiting(key)
    }
  }
}

// ## All of an artist's commands

// Rules 2 and 3: only an EDIT that covers a frame, or a DROP of its shot, changes its revision or
// its views. Besides those, only a RECALL or a RETRY changes its failures.
spec fn artist_spares_frames(command: ArtistCommand, before: State, after: State) -> Bool {
  every key: FrameKey {
    if before.frames.row(key) is some(was) and not is_aimed_at(command, before, key) {
      after.frames.row(key) is some(frame)
        and frame.has_work_of(was)
        and (command is :recall(_, _) | :retry(_, _) or frame.failures == was.failures)
    }
  }
}

spec fn is_aimed_at(command: ArtistCommand, state: State, key: FrameKey) -> Bool {
  match command {
    :edit_shot(show, shot, span, _) => state.is_named(key.0, show, shot) and span.has(key.1)
    :drop_shot(show, shot) => state.is_named(key.0, show, shot)
    else => false
  }
}

// Rule 10: besides a PRIORITY, only the DROP of a show changes its levels.
spec fn artist_spares_levels(command: ArtistCommand, before: State, after: State) -> Bool {
  match command {
    :set_level(_, _, _) => true
    :drop_show(show) =>
      after.levels.row(show) is none and after.levels.differs_only_at(before.levels, show)
    else => identical(after.levels, before.levels)
  }
}

// Rule 5 goes by the tallies. A RECALL's failure is tallied, and a shot's tallies are cleared just
// by its RETRY or DROP, or by an EDIT that requeues a frame.
spec fn artist_keeps_tallies(
  command: ArtistCommand,
  before: State,
  after: State,
  now: MonotonicTime,
) -> Bool {
  if before.is_valid() {
    match command {
      :recall(machine, _) => after.tallies_new_failures(before, machine, now)
      :retry(show, shot) | :drop_shot(show, shot) => after.clears_tallies_of(before, show, shot)
      :edit_shot(show, shot, _, _) => shows.has_tallies_of_edit(before, after, show, shot)
      else => identical(after.tallies, before.tallies)
    }
  }
}

// ## Each of a machine's commands

spec fn machine_is_obeyed(
  command: MachineCommand,
  before: State,
  after: State,
  machine: Str,
  now: MonotonicTime,
  is_accepted: Bool,
) -> Bool {
  match command {
    :next(_) => keeps_promise_of_next(before, after, machine, now, is_accepted)
    :confirm(_, _, _) => keeps_promise_of_done(command, before, after, machine, now, is_accepted)
    :fail_frame(_, _) => keeps_promise_of_fail(command, before, after, machine, now, is_accepted)
    // Rule 2: a LEAVE gives back the unfinished frames, with the views that they have.
    :leave => is_accepted and runs.is_ended(before, after, machine)
    :heartbeat(_) => true
  }
}

// Which frames it gets is up to `hands_out_in_order`, which is claimed of every change.
spec fn keeps_promise_of_next(
  before: State,
  after: State,
  machine: Str,
  now: MonotonicTime,
  is_accepted: Bool,
) -> Bool {
  // Rules 4 and 8: a machine that asks for a frame gets one, unless there's a reason for it to
  // wait.
  is_served = if before.is_valid() {
    is_accepted
      and (runs.may_go_without(before, machine, now)
        or any key: FrameKey { after.is_out_with(machine, key) })
  }

  // A resting machine gets no frame, and reserves no scene.
  is_left_to_rest = if runs.is_resting(before, machine, now) {
    after.runs.row(machine) is none and after.machines.row(machine)?.idle_with is none
  }

  // Rule 8: it gives up a run that has an unfinished frame, and otherwise adds no failure.
  is_served and is_left_to_rest and runs.counts_failure_of_next(before, after, machine)
}

// Rules 1 and 7: a DONE from the machine that has the frame is accepted. It counts, unless the run
// is overdue and hasn't reached the frame.
spec fn keeps_promise_of_done(
  command: MachineCommand,
  before: State,
  after: State,
  machine: Str,
  now: MonotonicTime,
  is_accepted: Bool,
) -> Bool {
  every key: FrameKey {
    every view in 0..terms.max_views {
      if before.is_out_with(machine, key)
          and before.lacks(key, view)
          and confirms(command, before, machine, key, view) {
        is_accepted
          and (not after.lacks(key, view) or runs.is_too_late_for(before, machine, key, now))
      }
    }
  }
}

spec fn keeps_promise_of_fail(
  command: MachineCommand,
  before: State,
  after: State,
  machine: Str,
  now: MonotonicTime,
  is_accepted: Bool,
) -> Bool {
  // Rule 7: a FAIL is accepted just for the machine's own run, and a frame that it was given.
  is_own = command is :fail_frame(id, number)
    and before.runs.row(machine) is some(run)
    and run.id == id
    and run.frames.has(number)

  // Rule 11: it takes the frame that it names from the machine, and changes no run or other frame.
  // But an overdue run may first lose the frames that it hasn't reached.
  takes_one_frame = every key: FrameKey {
    runs.is_taken_as_overdue(before, after, machine, key, now)
      or if fails_own_frame(command, before, machine, key) {
        runs.has_fail_added(before, after, machine, key)
      } else {
        after.frames.row(key) == before.frames.row(key)
      }
  }

  is_accepted == is_own and takes_one_frame and identical(after.runs, before.runs)
}

// Whether the command is a DONE of that view, for the machine's run and the frame's revision.
spec fn confirms(
  command: MachineCommand,
  state: State,
  machine: Str,
  key: FrameKey,
  view: View,
) -> Bool {
  command is :confirm(id, number, named_view)
    and (number, named_view) == (key.1, view)
    and state.runs.row(machine) is some(run)
    and run.id == id
    and run.revision == state.frames.row(key)?.revision
}

// Whether the command is a FAIL of that frame and the machine's run, which has yet to finish it.
spec fn fails_own_frame(
  command: MachineCommand,
  state: State,
  machine: Str,
  key: FrameKey,
) -> Bool {
  command is :fail_frame(id, number)
    and number == key.1
    and state.runs.row(machine)?.id == id
    and state.is_out_with(machine, key)
}

// ## All of a machine's commands

// Rules 1 and 7: a view is only confirmed by a DONE that names it, from the machine that has its
// frame.
spec fn only_done_confirms(
  command: MachineCommand,
  before: State,
  after: State,
  machine: Str,
) -> Bool {
  every key: FrameKey {
    every view in 0..terms.max_views {
      if before.lacks(key, view) and not after.lacks(key, view) {
        before.is_out_with(machine, key) and confirms(command, before, machine, key, view)
      }
    }
  }
}

// Rules 7 and 11: only a NEXT adds a failure, or a FAIL of that frame from the machine that has it.
// A frame's failures are cleared just when it gets a new view.
spec fn only_next_or_fail_blames(
  command: MachineCommand,
  before: State,
  after: State,
  machine: Str,
) -> Bool {
  command is :next(_) or every key: FrameKey {
    if any view in 0..terms.max_views { before.lacks(key, view) and not after.lacks(key, view) } {
      not after.has_failure(key)
    } else {
      after.has_failures_of(before, key) or fails_own_frame(command, before, machine, key)
    }
  }
}

// Rule 5 goes by the tallies. The machine's new failures are tallied, and a new view clears its own
// tally for that shot, and no other.
spec fn machine_keeps_tallies(
  command: MachineCommand,
  before: State,
  after: State,
  machine: Str,
  now: MonotonicTime,
) -> Bool {
  if command is not :confirm(_, _, _) { return after.tallies_new_failures(before, machine, now) }
  every shot: ShotId {
    every name: Text {
      after.tallies.row((shot, name))
        == if name == machine and gains_view(before, after, shot) {
          none
        } else {
          before.tallies.row((shot, name))
        }
    }
  }
}

spec fn gains_view(before: State, after: State, shot: ShotId) -> Bool {
  any key: FrameKey {
    key.0 == shot
      and any view in 0..terms.max_views { before.lacks(key, view) and not after.lacks(key, view) }
  }
}

// Rule 4: a sick machine mustn't keep a frame from the others. So a LEAVE that gives back an
// unfinished frame starts a rest, and nothing else starts or changes one.
spec fn only_leave_starts_rest(
  command: MachineCommand,
  before: State,
  after: State,
  machine: Str,
  now: MonotonicTime,
) -> Bool {
  after.machines.row(machine)?.rest_began
    == if command is :leave and any key: FrameKey { before.is_out_with(machine, key) } {
      some(now)
    } else {
      before.machines.row(machine)?.rest_began
    }
}
