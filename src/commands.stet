// Carries out each command on a State, and words its reply. Nothing here waits.
//
// promises.stet spells out the claims. Beside each are the rules in NOTES.md that it's for.
part promises

import ./next_work
import ./protocol { ArtistCommand, MachineCommand, views_text }
import ./runs
import ./shows
import ./state { FrameKey, Run, State }
import ./terms { Name, ShotId, View }

pub fn run_for_artist(edit state: State, command: ArtistCommand, now: MonotonicTime) -> Text {
  claim if succeeds and (old state).is_valid() { state.is_valid() }           // rules 4, 8
  claim if succeeds { state.hands_out_in_order(old state) }                   // rule 5
  claim if succeeds { artist_keeps_tallies(command, old state, state, now) }  // rule 5
  claim if succeeds { artist_spares_frames(command, old state, state) }       // rules 2, 3
  claim if succeeds { artist_spares_levels(command, old state, state) }       // rule 10
  claim artist_is_obeyed(command, old state, state, succeeds)                 // the command's own

  match command {
    :add_show(name, show) => {
      shows.add_show(edit state, name, show)
      "OK"
    }
    :add_shot(shot, revision) => {
      shows.add_shot(edit state, shot, revision)
      "OK"
    }
    :edit_shot(show, shot, span, revision) =>
      "OK {shows.edit_shot(edit state, show, shot, span, revision)}"
    :drop_shot(show, shot) => {
      shows.drop_shot(edit state, show, shot)
      "OK"
    }
    :drop_show(name) => {
      shows.drop_show(edit state, name)
      "OK"
    }
    :recall(machine, named) => {
      runs.recall(edit state, machine, named, now)
      "OK"
    }
    :retry(show, shot) => "OK {shows.retry_shot(edit state, show, shot)}"
    :set_level(show, level, part) => {
      shows.set_level(edit state, show, level, part)
      "OK"
    }
  }
}

pub fn run_for_machine(
  edit state: State,
  machine: Str,
  command: MachineCommand,
  now: MonotonicTime,
) -> Text {
  claim if (old state).is_valid() { state.is_valid() }                         // rules 4, 8
  claim state.keeps_work_of(old state)                                         // rules 2, 7
  claim if (old state).is_valid() { state.spares_others(old state, machine) }  // rule 7
  claim state.hands_out_in_order(old state)                                    // rule 5
  claim state.machines.row(machine)?.last_call == now                          // rules 5, 12
  claim state.machines.differs_only_at((old state).machines, machine)          // rule 7
  claim only_leave_starts_rest(command, old state, state, machine, now)        // rule 4
  claim machine_keeps_tallies(command, old state, state, machine, now)         // rule 5
  claim only_done_confirms(command, old state, state, machine)                 // rules 1, 7
  claim only_next_or_fail_blames(command, old state, state, machine)           // rules 7, 11
  claim machine_is_obeyed(command, old state, state, machine, now, succeeds)   // the command's own

  state.note_call(machine, now)
  match command {
    :next(loaded) => {
      run = runs.start_next(edit state, machine, loaded, now) else return wait_reply()
      describe_run(state, run)
    }
    :confirm(id, number, view) => {
      run = runs.check_in(edit state, machine, id, now)
      verdict = if runs.confirm(edit state, machine, run, number, view, now) {
        "OK"
      } else {
        "STALE"
      }

      "{verdict} {runs.frames_left(state, run).size}"
    }
    :fail_frame(id, number) => {
      run = runs.check_in(edit state, machine, id, now)
      was_taken = runs.fail_frame(edit state, machine, run, number, now)
      left = runs.frames_left(state, run).size
      if not was_taken { return "STALE {left}" }

      // The wait keeps a broken machine from racing through a show.
      if left == 0 { wait_reply() } else { "OK {left}" }
    }
    :heartbeat(id) => {
      run = runs.check_in(edit state, machine, id, now)
      describe_run(state, run)
    }
    :leave => {
      runs.leave(edit state, machine, now)
      "OK"
    }
  }
}

fn wait_reply() -> Text { "WAIT {next_work.poll_interval.seconds()}" }

// Lists the views that the run has yet to confirm.
fn describe_run(state: State, run: Run) -> Text {
  shot = state.shot(run.shot)
  var reply = "RUN {Int(run.id)} {shot.show} {shot.name} {shot.scene} {run.revision}"
  for number in runs.frames_left(state, run) {
    reply.add(" {number}:{views_text(state.frame((run.shot, number)).missing_views())}")
  }

  reply
}
