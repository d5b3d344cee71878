// Lets a test send requests to a plain State, with no server around it.
import server/saved_state
import ./commands
import ./protocol
import ./queries
import ./state { State }

pub data Farm { state: State = State {}, now: MonotonicTime = MonotonicTime.distant_past() }

pub fn Farm.artist(edit self, line: Str) -> Text { @send("ann", line) }

// Handles a request as talk.stet does. A rejected request's draft is discarded.
pub fn Farm.send(edit self, caller: Str, line: Str) -> Text {
  var draft = copy @state
  reply = respond(edit draft, caller, line, @now) catch reason { return "ERR {reason.name}" }

  var tx = saved_state.fake_tx("", Moment.epoch())
  saved_state.run_rules(@state, draft, edit tx)
  expect tx.broken_rule is none

  @state = draft
  reply
}

fn respond(edit state: State, caller: Str, line: Str, now: MonotonicTime) -> Text {
  match protocol.parse(line) {
    :query(query) => queries.answer(state, query, now)
    :artist(command) => commands.run_for_artist(edit state, command, now)
    :machine(command) => commands.run_for_machine(edit state, caller, command, now)
  }
}

// Sends the same line several times, and returns the replies.
pub fn Farm.repeat(edit self, machine: Str, line: Str, times: Size) -> List<Text> {
  List.filled_by(times, _ => @send(machine, line))
}

// Sends each caller's line in turn, and expects the reply that's beside it.
pub fn Farm.check(edit self, calls: [(Str, Str, Str)]) {
  for (caller, line, reply) in calls { expect (line, @send(caller, line)) == (line, reply) }
}

pub fn farm_after(lines: [Str]) -> Farm {
  var farm = Farm {}
  for line in lines { expect farm.artist(line) == "OK" }

  farm
}

// ## Acting as a machine

// What a RUN reply says.
pub data GivenRun { id: Int, show: Text, shot: Text, frames: List<GivenFrame> }
pub data GivenFrame { number: Int, views: List<Int> }

// Sends a NEXT, and returns the run that the machine gets, unless it's told to wait.
pub fn Farm.take_run(edit self, machine: Str, line: Str = "NEXT") -> GivenRun? {
  reply = @send(machine, line)
  if reply == "WAIT 5" { return none }
  words = reply.words().list()
  ["RUN", id, show, shot, ..] = words else panic("it got {reply}")
  frames = words[6..].map(item => {
    (number, views) = item.cut(':')
    GivenFrame {
      number: number_in(number),
      views: (views else panic("no views")).split(',').map(view => number_in(view)),
    }
  })

  GivenRun { id: number_in(id), show, shot, frames }
}

fn number_in(word: Str) -> Int { word.to_int() else panic("{word} isn't a number") }

// Sends a NEXT, and returns the shot that the machine gets, or "wait".
pub fn Farm.shot_for(edit self, machine: Str, line: Str) -> Text {
  @take_run(machine, line)?.shot else "wait"
}

// Takes a run, which has to be of one frame, and sends a FAIL for it.
pub fn Farm.fail_next_frame(edit self, machine: Str) {
  run = @take_run(machine) else panic("it was told to wait")
  expect run.frames.size == 1
  expect @send(machine, "FAIL {run.id} {run.frames[0].number}") == "WAIT 5"
}

// Takes the machine's next run, confirms all of it, and returns its frames.
pub fn Farm.render(edit self, machine: Str, per_view: Duration = 1s) -> List<Int> {
  run = @take_run(machine) else return []
  for frame in run.frames {
    for view in frame.views {
      @now += per_view
      expect @send(machine, "DONE {run.id} {frame.number} {view}").starts_with("OK")
    }
  }

  run.frames.map(frame => frame.number)
}

// Renders all that's waiting, and returns the frames in the order that they went out.
pub fn Farm.render_all(edit self) -> List<Int> {
  var numbers = List<Int>()
  loop {
    run = @render("m0")
    if run.is_empty() { return numbers }
    numbers.append(run)
  }
}

// Has m0 render a show until only its odd frames are left.
pub fn Farm.render_even_frames(edit self, show: Str) {
  while @artist("PREVIEW {show}") != "OK 2" { _ = @render("m0") }
}
