// These tests run the real main on a simulated network, disk and clock.
import sim
import tasks
import server/scenarios {
  checkpoint, close, kill, move_clock, power_loss, set_disk_fault, start, wait, write_bytes,
  write_bytes_until,
}
import ./stalling_disk { Stall, StallEnd, StallingDisk }

with scenarios, Stall = StallEnd {}

// ## Helpers for calling the server

fn token_of(name: Str) -> Text { "0123456789abcdef-{name}" }

fn roster_of(names: [Str]) -> Text { names.map(name => "{name}:{token_of(name)}").join(",") }

// Ann is an artist, and m0 to m3 are machines.
fn server_settings() -> List<Text> {
  artists = "ARTISTS={roster_of(["ann"])}"
  machines = "MACHINES={roster_of(["m0", "m1", "m2", "m3"])}"
  ["--listen", "127.0.0.1:8090", artists, machines]
}

fn greeting_of(name: Str) -> Text {
  "{if name == "ann" { "ARTIST" } else { "MACHINE" }} {token_of(name)}"
}

// Sends a line on the named connection, which stays open. Returns the reply, which is empty if
// there wasn't one.
fn send(connection: Str, line: Str) -> Text {
  write_bytes(connection, "{line}\n", 10s).bytes().utf8_lossy().trim_end()
}

// Connects, signs in, makes one request and hangs up.
fn call(name: Str, request: Str) -> Text {
  // If the connection has been reset, `send` would open another, which hasn't signed in.
  welcome = write_bytes(name, "{greeting_of(name)}\n", 10s)
  is_signed_in = welcome.bytes() == "OK\n" and not welcome.is_closed()
  reply = if is_signed_in { send(name, request) } else { "" }
  close(name)
  reply
}

// Makes a call during a crash, a power loss or a disk fault. A test that uses this runs many times,
// each with a different one.
fn call_as_something_fails(name: Str, request: Str) -> Text {
  reply = simulate(() => call(name, request))

  // An unanswered request may still be on its way to the disk, so let it land before anyone looks.
  if reply == "" { wait(10s) }
  reply
}

type Outage = killed | frozen

fn go_through(outage: Outage, length: Duration) {
  match outage {
    :killed => {
      kill()
      wait(length)
      start([])
    }
    :frozen => {
      scenarios.main_host().pause(length)
      wait(length)
    }
  }
}

// ## Scenes to start from

fn with_server(scenario: fn()) { scenarios.run(main, settings: server_settings(), scenario) }

// Begins with the show orion, which is all one shot.
fn with_shot(length: Int, view_count: Int, scenario: fn()) {
  with_server(() => {
    expect call("ann", "SHOW orion {length} {view_count}") == "OK"
    expect call("ann", "SHOT orion a 0 {length - 1} sky 1") == "OK"
    scenario()
  })
}

// Frame 0 is ready, and m0 has frame 2 with one of its views confirmed.
fn with_work_begun(scenario: fn()) {
  with_shot(3, 2, () => {
    for line in ["NEXT", "DONE 1 0 0", "DONE 1 0 1", "NEXT", "DONE 2 2 0"] { _ = call("m0", line) }
    expect call("ann", "SHOTS orion") == "OK 1\na 0 2 sky 1"
    scenario()
  })
}

// m0 has had frames 1 and 3 for ten minutes, so that even its next BEAT has something to save.
fn with_overdue_run(scenario: fn()) {
  with_shot(4, 1, () => {
    for line in ["NEXT", "DONE 1 0 0", "NEXT", "DONE 2 2 0", "NEXT"] { _ = call("m0", line) }
    for _ in 0..6 {
      expect call("m0", "BEAT 3") == "RUN 3 orion a sky 1 1:0 3:0"
      wait(100s)
    }

    scenario()
  })
}

// Returns the state of each frame of `with_work_begun`'s show, and then the runs.
fn progress() -> List<Text> {
  ["FRAME orion 0", "FRAME orion 1", "FRAME orion 2", "RUNS"].map(line => call("ann", line))
}

// ## Lines and callers

test "a line that isn't a command closes the connection, and the lines after it aren't run" {
  with_server(() => {
    reply = write_bytes("script", "{greeting_of("ann")}\nHELLO\nSHOW orion 100 6\n", 1s)
    expect reply.bytes() == "OK\nERR unknown\n"
    expect reply.is_closed()
    expect call("ann", "SHOWS") == "OK 0"
  })
}

test "nothing runs without the right token" {
  with_server(() => {
    for greeting in [
      "SHOWS",
      "ARTIST",
      "ARTIST guess",
      "ARTIST {token_of("m0")}",
      "MACHINE {token_of("ann")}",
    ] {
      reply = write_bytes(greeting, "{greeting}\nSHOW orion 100 6\n", 1s)
      expect reply.bytes() == "ERR denied\n"
      expect reply.is_closed()
    }

    expect call("ann", "SHOWS") == "OK 0"
  })
}

test "the server won't start with a token that has two roles, or a name that isn't one word" {
  with_server(() => {
    machines = each("m0:{token_of("ann")}", "rack 1:{token_of("m0")}")
    kill()
    since = checkpoint()
    start(["MACHINES={machines}"])
    expect since.exit_codes() == [2]
  })
}

test "a line that's too long closes the connection" {
  with_server(() => {
    reply = write_bytes("script", "{greeting_of("ann")}\nSHOTS {"a".repeat(2_000)}\nSHOWS\n", 1s)
    expect reply.bytes() == "OK\nERR unknown\n"
    expect reply.is_closed()
  })
}

test "a name may have 64 letters, and a line may have spare blanks up to 1,024 bytes" {
  with_server(() => {
    longest = "n".repeat(64)
    expect call("ann", "SHOW {longest} 1 1") == "OK"
    expect call("ann", "SHOW {longest}n 1 1") == "ERR bad"
    for line in ["SHOW _A-1.b 007 1", "SHOW _a-1.b 8 1"] { expect call("ann", line) == "OK" }
    for line in ["SHOWS", "  SHOWS \t\r", "SHOWS".pad_end(1_024)] {
      expect call("ann", line) == "OK 3\n_A-1.b 7 1\n_a-1.b 8 1\n{longest} 1 1"
    }

    expect call("ann", "SHOWS".pad_end(1_025)) == "ERR unknown"
  })
}

test "a request's form is checked before its caller" {
  with_server(() => {
    expect call("m1", "SHOW a 0 1") == "ERR bad"
    expect call("m1", "SHOW a 1") == "ERR args"
    expect call("m1", "SHOW a 1 1") == "ERR denied"
    expect call("ann", "NEXT a/b") == "ERR bad"
    expect call("ann", "NEXT a") == "ERR denied"
  })
}

test "a machine's two tokens share one run" {
  with_server(() => {
    kill()
    start(["MACHINES=m1:{token_of("first")},m1:{token_of("second")}"])
    for line in ["SHOW a 1 2", "SHOT a s 0 0 x 1"] { expect call("ann", line) == "OK" }
    expect call("first", "NEXT") == "RUN 1 a s x 1 0:0,1"
    expect call("second", "DONE 1 0 0") == "OK 1"
    expect call("second", "NEXT") == "WAIT 5"
    expect call("first", "BEAT 1") == "ERR gone"
    expect call("ann", "FAILED a") == "OK 1\n0 s m1"
  })
}

test "a machine may read the shows, but not change them" {
  with_server(() => {
    expect call("m0", "SHOW orion 100 6") == "ERR denied"
    expect call("m0", "SHOWS") == "OK 0"
  })
}

test "each command is refused to the other kind of caller, and changes nothing" {
  with_shot(2, 1, () => {
    expect call("ann", "SHOW empty 1 1") == "OK"
    expect call("m0", "NEXT") == "RUN 1 orion a sky 1 0:0"
    rows = scenarios.stored_rows()
    for line in [
      "SHOT empty a 0 0 sky 1",
      "EDIT orion a 0 0 2",
      "DROP orion a",
      "DROP empty",
      "RECALL m0",
      "RECALL m0 1",
      "RETRY orion a",
      "PRIORITY orion 9",
    ] {
      expect call("m1", line) == "ERR denied"
    }

    for line in ["NEXT", "NEXT sky", "DONE 1 0 0", "FAIL 1 0", "BEAT 1", "LEAVE"] {
      expect call("ann", line) == "ERR denied"
    }

    for line in ["DONE 1 0 0", "FAIL 1 0"] { expect call("m1", line) == "ERR gone" }
    expect not rows.is_empty() and scenarios.stored_rows() == rows
  })
}

test "a wrong token tells nothing about the right ones, and no token is logged or saved" {
  with_server(() => {
    token = token_of("m0")
    for guess in [token[..token.size - 1], "{token}0", token.upper_ascii(), token_of("ann"), "x"] {
      expect send(guess, "MACHINE {guess}") == "ERR denied"
    }

    expect call("ann", "SHOW orion 1 1") == "OK"
    expect call("ann", "SHOT orion a 0 0 sky 1") == "OK"
    expect call("m0", "NEXT") == "RUN 1 orion a sky 1 0:0"
    wait(130s)

    from_start = scenarios.Checkpoint {}
    expect from_start.was_logged("went silent")
    expect not from_start.was_logged(token_of(""))
    expect scenarios.count_files_containing(token_of("")) == 0
  })
}

// ## Restarts

test "a show survives a power failure" {
  with_server(() => {
    expect call("ann", "SHOW orion 100 6") == "OK"
    power_loss()
    start([])
    expect call("ann", "SHOWS") == "OK 1\norion 100 6"
    expect call("ann", "SHOW orion 100 6") == "ERR exists"
  })
}

test "a date or the largest number is a revision like any other, even after a restart" {
  with_server(() => {
    for line in ["SHOW a 2 1", "SHOT a s 0 1 x 20270107"] { expect call("ann", line) == "OK" }
    expect call("ann", "EDIT a s 1 1 9223372036854775807") == "OK 1"
    power_loss()
    start([])
    expect call("ann", "FRAME a 0") == "OK s 20270107 waiting 0"
    expect call("m1", "NEXT") == "RUN 1 a s x 20270107 0:0"
    expect call("m2", "NEXT") == "RUN 2 a s x 9223372036854775807 1:0"
  })
}

test "a run that outlasts a restart doesn't make a slow machine look fast" {
  with_shot(4, 1, () => {
    for line in ["NEXT", "DONE 1 0 0"] { _ = call("m0", line) }
    expect call("m0", "NEXT") == "RUN 2 orion a sky 1 2:0"
    kill()
    wait(6m)
    start([])

    expect call("m0", "DONE 2 2 0") == "OK 0"
    expect call("m0", "NEXT") == "RUN 3 orion a sky 1 1:0"
  })
}

test "a restart forgets a machine's rest" {
  with_work_begun(() => {
    expect call("m0", "LEAVE") == "OK"
    expect call("m0", "NEXT") == "WAIT 5"
    go_through(:killed, 1s)
    expect call("m0", "NEXT") == "RUN 3 orion a sky 1 2:1"
  })
}

// ## Races

test "machines that ask at once get different frames" {
  with_shot(2, 1, () => {
    replies = simulate(only: [], () => tasks.map_index(3, i => call("m{i}", "NEXT")))
    expect replies.sorted() == ["RUN 1 orion a sky 1 0:0", "RUN 2 orion a sky 1 1:0", "WAIT 5"]
  })
}

test "a view that arrives as its machine is given up on is either kept or refused" {
  with_shot(1, 2, () => {
    _ = call("m0", "NEXT")
    wait(119s)
    reply = simulate(only: [], () => {
      wait(Sim.below(70) * 100ms)
      call("m0", "DONE 1 0 0")
    })

    wait(10s)
    outcome = (reply, call("ann", "FRAME orion 0"))
    expect outcome is ("OK 1", "OK a 1 rendering 1") | ("ERR gone", "OK a 1 waiting 0,1")
  })
}

test "an edit that races a frame's last view always leaves the frame to be rendered again" {
  with_shot(1, 1, () => {
    _ = call("m0", "NEXT")
    (confirmed, edited) = simulate(only: [], () => {
      tasks.all(() => call("m0", "DONE 1 0 0"), () => call("ann", "EDIT orion a 0 0 2"))
    })

    expect confirmed is "OK 0" | "STALE 0" and edited == "OK 1"
    expect call("ann", "FRAME orion 0") == "OK a 2 waiting 0"
  })
}

test "a drop that races a view and a NEXT leaves no run behind" {
  with_work_begun(() => {
    (confirmed, given, dropped) = simulate(only: [], () => {
      tasks.all(
        () => call("m0", "DONE 2 2 1"),
        () => call("m1", "NEXT"),
        () => call("ann", "DROP orion a"),
      )
    })

    expect confirmed is "OK 0" | "ERR gone" and dropped == "OK"
    expect given is "RUN 3 orion a sky 1 1:0,1" | "WAIT 5"
    expect progress() == ["ERR missing", "ERR missing", "ERR missing", "OK 0"]
  })
}

// ## Silence

test "a lost machine's confirmed views are kept, and only the rest are requeued" {
  with_shot(1, 3, () => {
    expect call("m0", "NEXT") == "RUN 1 orion a sky 1 0:0,1,2"
    expect call("m0", "DONE 1 0 1") == "OK 1"
    wait(118s)
    expect call("m1", "NEXT") == "WAIT 5"

    wait(8s)
    expect call("m1", "NEXT") == "RUN 2 orion a sky 1 0:0,2"
    expect call("m0", "DONE 1 0 0") == "ERR gone"
  })
}

test "heartbeats keep a run through a slow view, whatever the date does" {
  with_shot(1, 1, () => {
    _ = call("m0", "NEXT")
    for _ in 0..3 {
      move_clock(1h)
      wait(100s)
      expect call("m0", "BEAT 1") == "RUN 1 orion a sky 1 0:0"
    }
  })
}

test "after an outage, each machine has two minutes to call" {
  with_shot(2, 1, () => {
    for machine in ["m0", "m1"] { _ = call(machine, "NEXT") }
    kill()
    wait(5m)
    start([])

    wait(110s)
    expect call("m0", "BEAT 1") == "RUN 1 orion a sky 1 0:0"
    wait(20s)
    expect call("ann", "RUNS") == "OK 1\nm0 1 orion a 1"
  })
}

test "a machine isn't lost because the server was frozen" {
  with_work_begun(() => {
    scenarios.main_host().pause(130s)
    wait(131s)
    expect call("m0", "DONE 2 2 1") == "OK 0"
  })
}

type OutageSeconds = Int where 1 <= it <= 200
type Outages = List<(Outage, OutageSeconds)> where it.size <= 3

test "no outage of the server's counts as a machine's silence" (outages: Outages) {
  with_work_begun(() => {
    for (outage, seconds) in outages {
      go_through(outage, Duration.from_seconds(seconds))
      wait(20s)
    }

    expect call("m0", "DONE 2 2 1") == "OK 0"
  })
}

test "a server that keeps freezing still gives up on a lost machine" {
  with_work_begun(() => {
    for _ in 0..3 {
      go_through(:frozen, 30s)
      wait(45s)
    }

    expect call("ann", "FRAME orion 2") == "OK a 1 waiting 1"
  })
}

// ## Saving a change whole

test "an edit that's refused partway through its range changes nothing" {
  with_shot(4, 1, () => {
    expect call("ann", "EDIT orion a 3 3 5") == "OK 1"
    expect call("ann", "EDIT orion a 0 3 2") == "ERR stale"
    expect call("ann", "FRAME orion 0") == "OK a 1 waiting 0"
  })
}

// This runs many times, each with a different crash, power loss or disk fault inside `simulate`.
test "whatever fails, an acknowledged view is kept, and the machine can carry on" {
  with_shot(1, 2, () => {
    expect call("m0", "NEXT") == "RUN 1 orion a sky 1 0:0,1"
    reply = simulate(() => call("m0", "DONE 1 0 0"))

    frame = call("ann", "FRAME orion 0")
    expect frame == "OK a 1 rendering 1" or (frame == "OK a 1 rendering 0,1" and reply != "OK 1")
    expect call("m0", "DONE 1 0 0") == "OK 1"
    expect call("m0", "DONE 1 0 1") == "OK 0"

    power_loss()
    start([])
    expect call("ann", "FRAME orion 0") == "OK a 1 ready"
  })
}

// Sends a request as something fails. It has to take effect whole or not at all, and whole if it
// was acknowledged. Sending it again has to finish the job.
fn check_all_or_nothing(name: Str, request: Str, expected: [Text]) {
  with_work_begun(() => {
    before = progress()
    reply = call_as_something_fails(name, request)
    after = progress()
    expect after == expected or (after == before and reply is "" | "ERR down")

    _ = call(name, request)
    power_loss()
    start([])
    expect progress() == expected
  })
}

test "whatever fails, an edit is saved whole or not at all" {
  check_all_or_nothing("ann", "EDIT orion a 1 2 2", [
    "OK a 1 ready",
    "OK a 2 waiting 0,1",
    "OK a 2 waiting 0,1",
    "OK 1\nm0 2 orion a 0",
  ])
}

test "whatever fails, a shot is dropped with its frames and its run, or not at all" {
  check_all_or_nothing("ann", "DROP orion a", ["ERR missing", "ERR missing", "ERR missing", "OK 0"])
}

test "whatever fails, a run that's given back requeues only its unconfirmed views" {
  check_all_or_nothing("m0", "LEAVE", [
    "OK a 1 ready", "OK a 1 waiting 0,1", "OK a 1 waiting 1", "OK 0",
  ])
}

test "whatever fails, the frame of a NEXT that got no reply isn't forgotten" {
  with_shot(1, 1, () => {
    _ = simulate(() => call("m0", "NEXT"))
    wait(130s)
    expect call("m1", "NEXT").ends_with(" orion a sky 1 0:0")
  })
}

// ## A full disk

test "a machine that's lost while the disk is full is requeued once there's room" {
  with_work_begun(() => {
    set_disk_fault(:full)
    wait(3m)
    set_disk_fault(:ok)
    wait(10s)
    expect progress() == ["OK a 1 ready", "OK a 1 waiting 0,1", "OK a 1 waiting 1", "OK 0"]
  })
}

test "a machine that keeps calling while the disk is full keeps its run" {
  with_work_begun(() => {
    set_disk_fault(:full)
    for _ in 0..6 {
      expect call("m0", "DONE 2 2 1") == "ERR down"
      expect call("m0", "BEAT 2") == "RUN 2 orion a sky 1 2:1"
      wait(30s)
    }

    set_disk_fault(:ok)
    wait(10s)
    expect call("m0", "DONE 2 2 1") == "OK 0"
  })
}

test "a machine that only repeats its DONE while the disk is full keeps its run" {
  with_work_begun(() => {
    set_disk_fault(:full)
    for _ in 0..5 {
      expect call("m0", "DONE 2 2 1") == "ERR down"
      wait(30s)
    }

    set_disk_fault(:ok)
    wait(10s)
    expect call("m0", "DONE 2 2 1") == "OK 0"
  })
}

test "any call that can't be saved gives its machine two more minutes, whoever else is calling" {
  with_overdue_run(() => {
    request = each("NEXT", "DONE 3 1 0", "FAIL 3 1", "BEAT 3", "LEAVE")
    for i in 1..5 { expect send("desk{i}", greeting_of("ann")) == "OK" }

    set_disk_fault(:full)
    replies = simulate(only: [], () => tasks.map_index(5, i => {
      if i == 0 { call("m0", request) } else { send("desk{i}", "SHOW s{i} 1 1") }
    }))

    expect replies.all(reply => reply == "ERR down")

    set_disk_fault(:ok)
    wait(110s)
    expect call("ann", "RUNS") == "OK 1\nm0 3 orion a 2"
    wait(20s)
    expect call("ann", "RUNS") == "OK 0"
  })
}

// ## Waiting on the server

fn main_on_stalling_disk() -> u8 {
  with Disk = StallingDisk {} { main() }
}

// m1 has frame 0, m2 has frame 4 and m3 has frame 2.
fn with_three_runs(scenario: fn()) {
  scenarios.run(main_on_stalling_disk, settings: server_settings(), () => {
    for line in ["SHOW a 8 1", "SHOT a s 0 7 x 1"] { expect call("ann", line) == "OK" }
    for machine in ["m1", "m2", "m3"] { _ = call(machine, "NEXT") }
    scenario()
  })
}

// Keeps every change waiting for that long, behind one of the artist's.
fn begin_backlog(length: Duration) {
  Stall.begin(length)
  _ = write_bytes("backlog", "{greeting_of("ann")}\nSHOW b 1 1\n", 100ms)
}

// Signs in, sends these lines together, and returns their replies however long they take.
fn call_patiently(name: Str, lines: [Str]) -> List<Text> {
  expect send(name, greeting_of(name)) == "OK"
  replies = write_bytes_until(name, "{lines.join("\n")}\n", 1h, reply => {
    reply.bytes().count(byte => byte == '\n') == lines.size
  })

  close(name)
  replies.bytes().utf8_lossy().lines().map(line => "{line}")
}

test "machines that wait minutes for their replies keep their runs, and a silent one doesn't" {
  with_three_runs(() => {
    wait(15s)
    begin_backlog(145s)
    wait(15s)
    callers = [("m1", "BEAT 1", "RUN 1 a s x 1 0:0"), ("m2", "DONE 2 4 0", "OK 0")]
    end = Clock.monotonic() + 4m
    _ = tasks.map(callers, ((machine, request, reply)) => {
      while Clock.monotonic() < end {
        expect call_patiently(machine, [request]) == [reply]
        wait(60s)
      }
    })

    expect call("ann", "FRAME a 4") == "OK s 1 ready"
    expect call("ann", "FAILED a") == "OK 1\n2 s m3"
  })
}

// Each of these breaks m1's silence, and leaves it with a run.
table Request  | lines: List<Text>          | run: Int {
  beat         | ["BEAT 1"]                 | 1
  done         | ["DONE 1 0 0"]             | 1
  fail_frame   | ["FAIL 1 0"]               | 1
  next         | ["FAIL 1 0", "NEXT"]       | 4
  before_error | ["BEAT 1", "FAIL 1 7"]     | 1
  after_error  | ["FAIL 1 7", "DONE 1 0 0"] | 1
}

type QuietSeconds = Int where 0 <= it <= 110
type BacklogSeconds = Int where 1 <= it <= 300

test "a machine has two minutes from each reply, however long it waited for it" (
  request: Request,
  before: QuietSeconds,
  backlog: BacklogSeconds,
  after: QuietSeconds,
) {
  with_three_runs(() => {
    wait(Duration.from_seconds(before))
    begin_backlog(Duration.from_seconds(backlog))
    expect not call_patiently("m1", request.lines).has("ERR gone")
    wait(Duration.from_seconds(after))
    expect call("ann", "RUNS").contains("\nm1 {request.run} ")

    wait(Stall.time_left() + 130s)
    expect call("ann", "RUNS") == "OK 0"
  })
}

test "refusals on the same connection don't prolong an earlier reply's two minutes" {
  with_three_runs(() => {
    expect send("m1", greeting_of("m1")) == "OK"
    expect send("m1", "BEAT 1\nBEAT 9") == "RUN 1 a s x 1 0:0\nERR gone"
    for _ in 0..13 {
      wait(10s)
      expect send("m1", "BEAT 9") == "ERR gone"
    }

    expect call("ann", "RUNS") == "OK 0"
  })
}

test "a refusal doesn't break a machine's silence, even after a long wait" {
  with_three_runs(() => {
    wait(110s)
    begin_backlog(25s)
    expect call_patiently("m1", ["FAIL 1 7"]) == ["ERR outside"]
    wait(15s)
    expect call("ann", "FAILED a") == "OK 3\n0 s m1\n2 s m3\n4 s m2"
  })
}

// ## Failures

fn ask_for_work(machine: Str, times: Size) -> List<Text> {
  List.filled_by(times, _ => call(machine, "NEXT"))
}

test "a broken frame is set aside, stays so through a restart, and goes out again after a retry" {
  with_server(() => {
    for line in ["SHOW a 1 1", "SHOT a s 0 0 broken 1", "SHOW b 4 1", "SHOT b s 0 3 good 1"] {
      expect call("ann", line) == "OK"
    }

    expect ask_for_work("m1", 5)[4] == "RUN 3 b s good 1 0:0"
    expect ask_for_work("m2", 4)
      == ["RUN 4 a s broken 1 0:0", "WAIT 5", "RUN 5 a s broken 1 0:0", "WAIT 5"]
    expect call("m3", "NEXT") == "RUN 6 a s broken 1 0:0"
    expect call("ann", "RECALL m3") == "OK"
    expect call("ann", "FRAME a 0") == "OK s 1 aside 0"
    expect call("ann", "PREVIEW a") == "OK none"
    expect call("m3", "NEXT") == "RUN 7 b s good 1 2:0"

    power_loss()
    start([])
    expect call(each("ann", "m1"), "FAILED a") == "OK 1\n0 s m1,m1,m2,m2,m3"
    expect call("ann", "FAILED b") == "OK 0"
    expect call("ann", "FAILED a 0 1") == "ERR outside"
    expect call("m2", "RETRY a s") == "ERR denied"
    expect call("ann", "RETRY a s") == "OK 1"
    expect call("ann", "RETRY a s") == "OK 0"
    expect call("m2", "NEXT") == "RUN 8 a s broken 1 0:0"
  })
}

test "silence is a failure" {
  with_shot(1, 2, () => {
    for line in ["NEXT", "DONE 1 0 0"] { _ = call("m1", line) }
    wait(130s)
    expect call("ann", "FAILED orion") == "OK 1\n0 a m1"
    expect call("m2", "NEXT") == "RUN 2 orion a sky 1 0:1"
  })
}

test "a machine that comes back from silence may try its frame again, with one failure" {
  with_work_begun(() => {
    wait(130s)
    expect call("m0", "NEXT") == "RUN 3 orion a sky 1 2:1"
    expect call("ann", "FAILED orion") == "OK 1\n2 a m0"
  })
}

test "a frame that takes its machines down is set aside" {
  with_shot(2, 1, () => {
    for machine in ["m0", "m1", "m2", "m0", "m1"] {
      expect call(machine, "NEXT").ends_with(" 0:0")
      wait(130s)
    }

    expect call("ann", "FRAME orion 0") == "OK a 1 aside 0"
    expect call("m2", "NEXT") == "RUN 6 orion a sky 1 1:0"
  })
}

test "a restart, the ten-minute rule and silence after a finished run aren't failures" {
  with_overdue_run(() => {
    expect call("m0", "BEAT 3") == "RUN 3 orion a sky 1 1:0"
    go_through(:killed, 5m)
    expect call("ann", "FAILED orion") == "OK 0"

    expect call("m0", "DONE 3 1 0") == "OK 0"
    wait(130s)
    expect call("ann", "RUNS") == "OK 0"
    expect call("ann", "FAILED orion") == "OK 0"
  })
}

test "a RECALL that races its machine's NEXT makes one failure" {
  with_work_begun(() => {
    replies =
      simulate(only: [], () => tasks.all(() => call("m0", "NEXT"), () => call("ann", "RECALL m0")))
    expect replies is ("WAIT 5", "ERR missing") | ("RUN 3 orion a sky 1 2:1", "OK")
    expect call("ann", "FAILED orion") == "OK 1\n2 a m0"
  })
}

test "whatever fails, a named RECALL that's repeated as its machine carries on makes one failure" {
  with_work_begun(() => {
    reply = call_as_something_fails("ann", "RECALL m0 2")
    if reply != "OK" { expect call("ann", "RECALL m0 2") is "OK" | "ERR gone" }

    replies = simulate(only: [], () => {
      tasks.all(() => call("m0", "NEXT"), () => call("ann", "RECALL m0 2"))
    })

    expect replies == ("RUN 3 orion a sky 1 2:1", "ERR gone")
    expect call("m0", "BEAT 3") == "RUN 3 orion a sky 1 2:1"
    expect call("ann", "FAILED orion") == "OK 1\n2 a m0"
  })
}

test "whatever fails, a failure is saved with the end of its run, and counts once" {
  with_work_begun(() => {
    reply = call_as_something_fails("m0", "NEXT")
    if reply != "WAIT 5" { _ = call("m0", "NEXT") }

    power_loss()
    start([])
    expect call("ann", "FAILED orion") == "OK 1\n2 a m0"
  })
}

// ## FAIL

test "a frame that three machines FAIL is set aside with its views, and stays so through a restart" {
  with_server(() => {
    for line in ["SHOW a 8 2", "SHOT a s 0 7 x 1"] { expect call("ann", line) == "OK" }
    expect call("m1", "NEXT") == "RUN 1 a s x 1 0:0,1"
    expect call("m1", "DONE 1 0 0") == "OK 1"
    expect call("m1", "FAIL 1 0") == "WAIT 5"
    expect call("ann", "FAILED a") == "OK 1\n0 s m1,m1"
    expect call("ann", "FRAME a 0") == "OK s 1 waiting 1"
    expect call("m1", "NEXT x") == "RUN 2 a s x 1 4:0,1"

    for (machine, id) in [("m2", 3), ("m3", 4)] {
      expect call(machine, "NEXT") == "RUN {id} a s x 1 0:1"
      expect call(machine, "FAIL {id} 0") == "WAIT 5"
    }

    power_loss()
    start([])
    expect call("ann", "FAILED a") == "OK 1\n0 s m1,m1,m2,m2,m3"
    expect call("ann", "FRAME a 0") == "OK s 1 aside 1"
    expect call("ann", "RETRY a s") == "OK 1"
  })
}

test "a FAIL breaks its machine's silence, unless it's refused" {
  with_work_begun(() => {
    for reply in ["WAIT 5", "STALE 0"] {
      wait(100s)
      expect call("m0", "FAIL 2 2") == reply
    }

    wait(100s)
    expect call("m0", "FAIL 2 1") == "ERR outside"
    wait(30s)
    expect call("ann", "RUNS") == "OK 0"
    expect call("ann", "FAILED orion") == "OK 1\n2 a m0,m0"
  })
}

test "a FAIL that races a RECALL and another machine's FAIL counts just if it still has its frame" {
  with_work_begun(() => {
    (own, other, recalled) = simulate(only: [], () => {
      tasks.all(
        () => call("m0", "FAIL 2 2"),
        () => call("m1", "FAIL 2 2"),
        () => call("ann", "RECALL m0"),
      )
    })

    expect other == "ERR gone" and recalled == "OK"
    outcome = (own, call("ann", "FAILED orion"))
    expect outcome is ("WAIT 5", "OK 1\n2 a m0,m0") | ("ERR gone", "OK 1\n2 a m0")
  })
}

test "an edit that races a FAIL leaves the new revision with no failure" {
  with_work_begun(() => {
    (failed, edited) = simulate(only: [], () => {
      tasks.all(() => call("m0", "FAIL 2 2"), () => call("ann", "EDIT orion a 2 2 2"))
    })

    expect failed is "WAIT 5" | "STALE 0" and edited == "OK 1"
    expect call("ann", "FAILED orion") == "OK 0"
  })
}

test "whatever fails, an acknowledged FAIL is kept, and repeating it adds nothing" {
  with_work_begun(() => {
    reply = call_as_something_fails("m0", "FAIL 2 2")
    power_loss()
    start([])

    again = call("m0", "FAIL 2 2")
    expect (reply, again) is ("WAIT 5", "STALE 0") | ("" | "ERR down", "WAIT 5" | "STALE 0")
    expect call("ann", "FAILED orion") == "OK 1\n2 a m0,m0"
    expect call("ann", "FRAME orion 2") == "OK a 1 waiting 1"
  })
}

// ## Putting a shot off

// m1 has sent a FAIL for four of show a's frames, which makes eight failures.
fn with_broken_shot(scenario: fn()) {
  with_server(() => {
    for line in ["SHOW a 64 1", "SHOT a s 0 63 bad 1", "SHOW b 4 1", "SHOT b t 1 3 good 1"] {
      expect call("ann", line) == "OK"
    }

    for at, number in [0, 32, 16, 48] {
      _ = call("m1", "NEXT")
      expect call("m1", "FAIL {at + 1} {number}") == "WAIT 5"
    }

    scenario()
  })
}

test "a restart forgets that a shot was put off" {
  with_broken_shot(() => {
    for line in ["NEXT", "FAIL 5 8"] { _ = call("m1", line) }
    go_through(:killed, 1s)
    expect call("m1", "NEXT") == "RUN 6 a s bad 1 24:0"
  })
}

test "silence and a RECALL count toward putting a shot off" {
  with_broken_shot(() => {
    expect call("m1", "NEXT") == "RUN 5 a s bad 1 8:0"
    expect call("ann", "RECALL m1") == "OK"
    expect call("m1", "NEXT") == "RUN 6 a s bad 1 8:0"
    wait(130s)
    expect call("m1", "NEXT") == "RUN 7 b t good 1 2:0"
  })
}

// ## Levels

test "a paused frame's run carries on, and levels survive a restart" {
  with_server(() => {
    for line in [
      "SHOW a 8 1", "SHOT a s 0 7 x 1", "SHOW b 8 2", "SHOT b s 0 7 y 1", "PRIORITY b 9 3 5",
    ] {
      expect call("ann", line) == "OK"
    }

    for machine in ["m1", "m2", "m3", "m0"] { _ = call(machine, "NEXT x") }
    expect call("ann", "PRIORITY b 0 4 7") == "OK"
    expect call("m1", "DONE 1 4 0") == "OK 1"
    expect call("ann", "FRAME b 4") == "OK s 1 rendering 1"
    expect call("m1", "LEAVE") == "OK"
    expect call("ann", "FRAME b 4") == "OK s 1 paused 1"
    expect call("ann", "ETA b 4 7") == "OK 0 4 0 0"

    power_loss()
    start([])
    expect call(each("ann", "m1"), "PRIORITIES b") == "OK 2\n3 3 9\n4 7 0"
    expect call("ann", "PRIORITY b 9 4 4") == "OK"
    expect call("ann", "PRIORITIES b") == "OK 2\n3 4 9\n5 7 0"
    expect call("m1", "NEXT") == "RUN 5 b s y 1 4:1"
  })
}

test "a pause that races a NEXT leaves the frame with that machine, or else paused" {
  with_shot(1, 1, () => {
    (given, paused) = simulate(only: [], () => {
      tasks.all(() => call("m0", "NEXT"), () => call("ann", "PRIORITY orion 0"))
    })

    expect paused == "OK"
    expect (given, call("ann", "FRAME orion 0")) is (
      "RUN 1 orion a sky 1 0:0",
      "OK a 1 rendering 0",
    ) | ("WAIT 5", "OK a 1 paused 0")
  })
}

test "whatever fails, a level is saved for both the show and its frames, or for neither" {
  with_work_begun(() => {
    reply = call_as_something_fails("ann", "PRIORITY orion 0")
    power_loss()
    start([])

    after = (call("ann", "PRIORITIES orion"), call("ann", "FRAME orion 1"))
    expect after == ("OK 1\n0 2 0", "OK a 1 paused 0,1")
      or (after == ("OK 0", "OK a 1 waiting 0,1") and reply is "" | "ERR down")
  })
}

// ## The time to finish

test "the time to finish counts every machine's views, and a restart forgets them" {
  with_shot(3, 5, () => {
    for machine in ["m0", "m1"] { _ = call(machine, "NEXT") }
    simulate(only: [], () => {
      _ = tasks.map([("m0", "1 0"), ("m1", "2 2")], ((machine, frame)) => {
        for view in 0..5 {
          expect call(machine, "DONE {frame} {view}").starts_with("OK")
        }
      })
    })

    // Ten views in ten minutes leave five minutes for five more. The calls take up to a second.
    wait(10m)
    expect call(each("ann", "m1"), "ETA orion") is "OK 1 0 5 300" | "OK 1 0 5 301"

    go_through(:killed, 1s)
    expect call("ann", "ETA orion") == "OK 1 0 5 unknown"
  })
}
