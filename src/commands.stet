// Carries out each command on a State, and words its reply. Nothing here waits.
import ./next_work
import ./protocol { ArtistCommand, MachineCommand, views_text }
import ./runs
import ./shows
import ./state { FrameKey, Run, State }
import ./terms { ShotId, View }

pub fn run_for_artist(edit state: State, command: ArtistCommand, now: MonotonicTime) -> Text {
  claim if succeeds and (old state).is_valid() { state.is_valid() }
  claim if succeeds { state.hands_out_in_order(old state) }

  // Only an EDIT that covers a frame, or a DROP of its shot, changes its revision or its views.
  // Besides those, only a RECALL or a RETRY changes its failures.
  claim if succeeds {
    every key: FrameKey {
      if (old state).frames.row(key) is some(was) and not is_aimed_at(command, old state, key) {
        state.frames.row(key) is some(frame)
          and frame.has_work_of(was)
          and (command is :recall(_, _) | :retry(_, _) or frame.failures == was.failures)
      }
    }
  }

  claim if succeeds and command is :add_shot(shot, revision) {
    shows.is_added(old state, state, shot, revision)
  }

  // An EDIT starts its own frames again, and doesn't so much as take another from its machine.
  claim if command is :edit_shot(show, shot, span, revision) and (old state).is_valid() {
    succeeds == shows.can_edit(old state, show, shot, span, revision)
      and (fails or shows.is_edited(old state, state, show, shot, span, revision))
  }

  claim if succeeds and command is :drop_shot(show, shot) and (old state).is_valid() {
    shows.is_dropped(old state, state, show, shot)
  }

  // A RECALL ends just that machine's run, and one that names a run is refused for any other.
  claim if command is :recall(machine, named) {
    succeeds == ((old state).runs.row(machine) is some(run) and (named is none or named == run.id))
      and (fails or runs.is_given_up(old state, state, machine))
  }

  claim if command is :retry(show, shot) and (old state).is_valid() {
    succeeds == (any id: ShotId { (old state).is_named(id, show, shot) })
      and (fails or shows.is_retried(old state, state, show, shot))
  }

  // A PRIORITY changes the levels in its part, and no view, revision, failure or run.
  claim if succeeds and command is :set_level(show, level, asked) and (old state).is_valid() {
    (old state).part_meant(show, asked) is some(part)
      and shows.is_level_set(old state, state, show, level, part)
  }

  // A paused frame waits again once its level is raised.
  claim if succeeds and command is :set_level(show, _, _) and (old state).is_valid() {
    every key: FrameKey {
      if (old state).is_paused(key)
          and state.level_in(show, key.1) > 0
          and state.shots.row(key.0)?.show == show {
        state.is_waiting(key)
      }
    }
  }

  // Besides that, only the DROP of a show changes its levels.
  claim if succeeds {
    match command {
      :set_level(_, _, _) => true
      :drop_show(show) =>
        state.levels.row(show) is none and state.levels.differs_only_at((old state).levels, show)
      else => identical(state.levels, (old state).levels)
    }
  }

  // A RECALL's failure is tallied. A shot's tallies are cleared just by its RETRY or DROP, or by an
  // EDIT that requeues a frame.
  claim if succeeds and (old state).is_valid() {
    match command {
      :recall(machine, _) => state.tallies_new_failures(old state, machine, now)
      :retry(show, shot) | :drop_shot(show, shot) => state.clears_tallies_of(old state, show, shot)
      :edit_shot(show, shot, _, _) => shows.has_tallies_of_edit(old state, state, show, shot)
      else => identical(state.tallies, (old state).tallies)
    }
  }

  match command {
    :add_show(name, show) => {
      shows.add_show(edit state, name, show)
      "OK"
    }
    :add_shot(shot, revision) => {
      shows.add_shot(edit state, shot, revision)
      "OK"
    }
    :edit_shot(show, shot, span, revision) =>
      "OK {shows.edit_shot(edit state, show, shot, span, revision)}"
    :drop_shot(show, shot) => {
      shows.drop_shot(edit state, show, shot)
      "OK"
    }
    :drop_show(name) => {
      shows.drop_show(edit state, name)
      "OK"
    }
    :recall(machine, named) => {
      runs.recall(edit state, machine, named, now)
      "OK"
    }
    :retry(show, shot) => "OK {shows.retry_shot(edit state, show, shot)}"
    :set_level(show, level, part) => {
      shows.set_level(edit state, show, level, part)
      "OK"
    }
  }
}

spec fn is_aimed_at(command: ArtistCommand, state: State, key: FrameKey) -> Bool {
  match command {
    :edit_shot(show, shot, span, _) => state.is_named(key.0, show, shot) and span.has(key.1)
    :drop_shot(show, shot) => state.is_named(key.0, show, shot)
    else => false
  }
}

pub fn run_for_machine(
  edit state: State,
  machine: Str,
  command: MachineCommand,
  now: MonotonicTime,
) -> Text {
  // Nothing that a machine sends changes a show, a level, a shot or a revision, or loses a
  // confirmed view.
  claim state.keeps_work_of(old state)
  claim if (old state).is_valid() { state.is_valid() }

  // A view is only confirmed by a DONE that names it, from the machine that has its frame.
  claim every key: FrameKey {
    every view in 0..terms.max_views {
      if (old state).lacks(key, view) and not state.lacks(key, view) {
        (old state).is_out_with(machine, key) and confirms(command, old state, machine, key, view)
      }
    }
  }

  // Such a DONE is accepted. It counts, unless the run is overdue and hasn't reached the frame.
  claim every key: FrameKey {
    every view in 0..terms.max_views {
      if (old state).is_out_with(machine, key)
          and (old state).lacks(key, view)
          and confirms(command, old state, machine, key, view) {
        succeeds
          and (not state.lacks(key, view) or runs.is_too_late_for(old state, machine, key, now))
      }
    }
  }

  // No machine is handed a frame while one that outranks it waits, and may be given to it.
  claim state.hands_out_in_order(old state) and state.machines.row(machine)?.heard == now

  // A machine that asks for a frame gets one, unless there's a reason for it to wait.
  claim if command is :next(_) and (old state).is_valid() {
    succeeds
      and (runs.may_go_without(old state, machine, now)
        or any key: FrameKey { state.is_out_with(machine, key) })
  }

  claim if command is :leave { succeeds and runs.is_ended(old state, state, machine) }

  // A resting machine gets no frame, and reserves no scene.
  claim if command is :next(_) and runs.is_resting(old state, machine, now) {
    state.runs.row(machine) is none and state.machines.row(machine)?.idle_with is none
  }

  // Just a LEAVE that gives back an unfinished frame starts a rest, and nothing else changes one.
  claim state.machines.differs_only_at((old state).machines, machine)
  claim state.machines.row(machine)?.rest_began
    == if command is :leave and any key: FrameKey { (old state).is_out_with(machine, key) } {
      some(now)
    } else {
      (old state).machines.row(machine)?.rest_began
    }

  // A FAIL is accepted just for the machine's own run, and a frame that it was given.
  claim if command is :fail_frame(id, number) {
    succeeds
      == ((old state).runs.row(machine) is some(run) and run.id == id and run.frames.has(number))
  }

  // It takes the frame that it names from the machine, and changes no run or other frame. But an
  // overdue run may first lose the frames that it hasn't reached.
  claim if command is :fail_frame(_, _) {
    identical(state.runs, (old state).runs) and every key: FrameKey {
      runs.is_taken_as_overdue(old state, state, machine, key, now)
        or if fails_own_frame(command, old state, machine, key) {
          runs.has_fail_added(old state, state, machine, key)
        } else {
          state.frames.row(key) == (old state).frames.row(key)
        }
    }
  }

  // Only a NEXT adds a failure, or a FAIL of that frame from the machine that has it. A frame's
  // failures are cleared just when it gets a new view.
  claim if command is :next(_) {
    runs.counts_failure_of_next(old state, state, machine)
  } else {
    every key: FrameKey {
      if any view in 0..terms.max_views {
        (old state).lacks(key, view) and not state.lacks(key, view)
      } {
        not state.has_failure(key)
      } else {
        state.has_failures_of(old state, key) or fails_own_frame(command, old state, machine, key)
      }
    }
  }

  // Its new failures are tallied. A new view clears its own tally for that shot, and no other.
  claim if command is :confirm(_, _, _) {
    every at: (ShotId, Text) {
      state.tallies.row(at)
        == if at.1 == machine and gains_view(old state, state, at.0) {
          none
        } else {
          (old state).tallies.row(at)
        }
    }
  } else {
    state.tallies_new_failures(old state, machine, now)
  }

  // Another machine's run and frames are left alone.
  claim if (old state).is_valid() { state.spares_others(old state, machine) }

  state.hear_from(machine, now)
  match command {
    :next(loaded) => {
      run = runs.start_next(edit state, machine, loaded, now) else return wait_reply()
      describe_run(state, run)
    }
    :confirm(id, number, view) => {
      run = runs.check_in(edit state, machine, id, now)
      verdict = if runs.confirm(edit state, machine, run, number, view, now) {
        "OK"
      } else {
        "STALE"
      }

      "{verdict} {runs.frames_left(state, run).size}"
    }
    :fail_frame(id, number) => {
      run = runs.check_in(edit state, machine, id, now)
      was_taken = runs.fail_frame(edit state, machine, run, number, now)
      left = runs.frames_left(state, run).size
      if not was_taken { return "STALE {left}" }

      // The wait keeps a broken machine from racing through a show.
      if left == 0 { wait_reply() } else { "OK {left}" }
    }
    :heartbeat(id) => {
      run = runs.check_in(edit state, machine, id, now)
      describe_run(state, run)
    }
    :leave => {
      runs.leave(edit state, machine, now)
      "OK"
    }
  }
}

spec fn gains_view(before: State, after: State, shot: ShotId) -> Bool {
  any key: FrameKey {
    key.0 == shot
      and any view in 0..terms.max_views { before.lacks(key, view) and not after.lacks(key, view) }
  }
}

// Whether the command is a DONE of that view, for the machine's run and the frame's revision.
spec fn confirms(
  command: MachineCommand,
  state: State,
  machine: Str,
  key: FrameKey,
  view: View,
) -> Bool {
  command is :confirm(id, number, named_view)
    and (number, named_view) == (key.1, view)
    and state.runs.row(machine) is some(run)
    and run.id == id
    and run.revision == state.frames.row(key)?.revision
}

// Whether the command is a FAIL of that frame and the machine's run, which has yet to finish it.
spec fn fails_own_frame(
  command: MachineCommand,
  state: State,
  machine: Str,
  key: FrameKey,
) -> Bool {
  command is :fail_frame(id, number)
    and number == key.1
    and state.runs.row(machine)?.id == id
    and state.is_out_with(machine, key)
}

fn wait_reply() -> Text { "WAIT {next_work.poll_interval.seconds()}" }

// Lists the views that the run has yet to confirm.
fn describe_run(state: State, run: Run) -> Text {
  shot = state.shot(run.shot)
  var reply = "RUN {Int(run.id)} {shot.show} {shot.name} {shot.scene} {run.revision}"
  for number in runs.frames_left(state, run) {
    reply.add(" {number}:{views_text(state.frame((run.shot, number)).missing_views())}")
  }

  reply
}
