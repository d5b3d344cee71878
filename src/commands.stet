// Carries out each command on a State, and words its reply. Nothing here waits.
import ./protocol { ArtistCommand, MachineCommand, views_text }
import ./rejection { Rejection }
import ./runs
import ./shows
import ./state { Run, State }

pub fn run_for_artist(edit state: State, command: ArtistCommand) -> Text {
  match command {
    :add_show(name, show) => {
      shows.add_show(edit state, name, show)
      "OK"
    }
    :add_shot(shot, revision) => {
      shows.add_shot(edit state, shot, revision)
      "OK"
    }
    :edit_shot(show, shot, span, revision) =>
      "OK {shows.edit_shot(edit state, show, shot, span, revision)}"
    :drop_shot(show, shot) => {
      shows.drop_shot(edit state, show, shot)
      "OK"
    }
    :drop_show(name) => {
      shows.drop_show(edit state, name)
      "OK"
    }
    :recall(machine) => {
      if not state.runs.has(machine) { fail Rejection.missing }
      runs.end(edit state, machine)
      "OK"
    }
  }
}

pub fn run_for_machine(
  edit state: State,
  machine: Str,
  command: MachineCommand,
  now: MonotonicTime,
) -> Text {
  // Nothing that a machine sends loses a confirmed view, or changes a frame's revision.
  claim state.keeps_work_of(old state)
  claim if (old state).is_valid() { state.is_valid() }

  state.hear_from(machine, now)
  match command {
    :next(loaded) => {
      run = runs.start_next(edit state, machine, loaded, now)
        else return "WAIT {runs.poll_interval.seconds()}"
      describe_run(state, run)
    }
    :confirm(id, number, view) => {
      run = runs.check_in(edit state, machine, id, now)
      verdict = if runs.confirm(edit state, machine, run, number, view, now) {
        "OK"
      } else {
        "STALE"
      }

      "{verdict} {runs.frames_left(state, run).size}"
    }
    :heartbeat(id) => {
      run = runs.check_in(edit state, machine, id, now)
      describe_run(state, run)
    }
    :leave => {
      runs.end(edit state, machine)
      "OK"
    }
  }
}

// Lists the views that the run has yet to confirm.
fn describe_run(state: State, run: Run) -> Text {
  shot = state.shot(run.shot)
  var reply = "RUN {Int(run.id)} {shot.show} {shot.name} {shot.scene} {run.revision}"
  for number in runs.frames_left(state, run) {
    reply.add(" {number}:{views_text(state.frame((run.shot, number)).missing_views())}")
  }

  reply
}
