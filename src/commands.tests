// Examples of each request and its reply. farm.tests has the helpers that send them.
import ./farm as farms { Farm, farm_after, GivenFrame }

// ## Farms to start from

// Only the odd frames of this show's 2,000 are left, and m1 hasn't rendered any.
fn farm_in_last_pass() -> Farm {
  var farm = farm_after(["SHOW orion 2000 2", "SHOT orion a 0 1999 sky 1"])
  farm.render_even_frames("orion")
  farm
}

// Only the odd frames are left. Shots a and c use the scene sky, and b uses sea.
fn farm_with_two_scenes() -> Farm {
  var farm = farm_after([
    "SHOW orion 24 1",
    "SHOT orion a 0 7 sky 1",
    "SHOT orion b 8 15 sea 1",
    "SHOT orion c 16 23 sky 1",
  ])
  farm.render_even_frames("orion")
  expect farm.send("m0", "LEAVE") == "OK"
  farm
}

// All is rendered, `warm` is idle with the scene loaded, and then frames 1 and 3 are edited.
fn farm_with_idle_machine() -> Farm {
  var farm = farm_after(["SHOW orion 4 1", "SHOT orion a 0 3 sky 1"])
  _ = farm.render_all()
  expect farm.send("warm", "NEXT sky") == "WAIT 5"
  for number in [1, 3] {
    expect farm.artist("EDIT orion a {number} {number} 2") == "OK 1"
  }

  farm
}

// m1 has frames 1, 3, 5 and 7, in run 3.
fn farm_with_four_frames_out() -> Farm {
  var farm = farm_after(["SHOW a 8 1", "SHOT a s 1 7 x 1"])
  expect farm.render("m1") == [4]
  expect farm.render("m1") == [2, 6]
  expect farm.send("m1", "NEXT x") == "RUN 3 a s x 1 1:0 3:0 5:0 7:0"
  farm
}

// m1 has sent a FAIL for five of show a's frames, which makes ten failures.
fn farm_with_shot_put_off() -> Farm {
  var farm = farm_after(["SHOW a 64 1", "SHOT a s 0 63 bad 1", "SHOW b 4 1", "SHOT b t 1 3 good 1"])
  for at, number in [0, 32, 16, 48, 8] {
    expect farm.send("m1", "NEXT") == "RUN {at + 1} a s bad 1 {number}:0"
    expect farm.send("m1", "FAIL {at + 1} {number}") == "WAIT 5"
  }

  farm
}

// Nothing is rendered, and frames 3 to 5 of show b have the top level.
fn farm_with_urgent_part() -> Farm {
  farm_after([
    "SHOW a 8 1", "SHOT a s 0 7 x 1", "SHOW b 8 2", "SHOT b s 0 7 y 1", "PRIORITY b 9 3 5",
  ])
}

// ## Shots

test "a show's shots are listed in the order in which they play" {
  var farm = farm_after([
    "SHOW orion 100 3",
    "SHOW orion2 100 1",
    "SHOT orion outro 60 99 stars 1",
    "SHOT orion intro 0 49 nebula 4",
    "SHOT orion2 intro 0 49 nebula 1",
  ])
  expect farm.artist("SHOTS orion") == "OK 2\nintro 0 49 nebula 0\noutro 60 99 stars 0"
  expect farm.artist("FRAME orion 49") == "OK intro 4 waiting 0,1,2"
  expect farm.artist("FRAME orion 50") == "ERR missing"
  expect farm.artist("FRAME orion 100") == "ERR outside"
  expect farm.artist("SHOTS lyra") == "ERR missing"
}

test "a shot has to fit in a free part of its show" {
  var farm = farm_after(["SHOW orion 100 3", "SHOW long 60000 1", "SHOT orion intro 10 19 sky 1"])
  for (line, reply) in [
    ("SHOT lyra b 0 9 sky 1", "ERR missing"),
    ("SHOT orion b 90 100 sky 1", "ERR outside"),
    ("SHOT orion intro 20 29 sky 1", "ERR exists"),
    ("SHOT orion b 0 10 sky 1", "ERR overlap"),
    ("SHOT orion b 19 29 sky 1", "ERR overlap"),
    ("SHOT orion b 10 10 sky 1", "ERR overlap"),
    ("SHOT orion b 0 99 sky 1", "ERR overlap"),
    ("SHOT long b 0 50000 sky 1", "ERR bad"),
    ("SHOT orion before 0 9 sky 1", "OK"),
    ("SHOT orion after 20 99 sky 1", "OK"),
  ] {
    expect farm.artist(line) == reply
  }
}

// ## Runs

test "frames go out from the most widely spaced to the closest, across all the shots" {
  var farm = farm_after(["SHOW orion 9 1", "SHOT orion a 0 4 sky 1", "SHOT orion b 5 8 sky 1"])
  for i, number in [0, 8, 4, 2, 6, 1, 3, 5, 7] {
    expect farm.take_run("m{i}")?.frames == [GivenFrame { number, views: [0] }]
  }

  expect farm.send("late", "NEXT") == "WAIT 5"
}

test "a frame is ready once each view is confirmed, and a repeat doesn't count twice" {
  var farm = farm_after(["SHOW orion 1 2", "SHOT orion a 0 0 sky 7"])
  expect farm.send("m0", "NEXT") == "RUN 1 orion a sky 7 0:0,1"
  for _ in 0..2 { expect farm.send("m0", "DONE 1 0 1") == "OK 1" }
  expect farm.artist("FRAME orion 0") == "OK a 7 rendering 0"

  for _ in 0..2 { expect farm.send("m0", "DONE 1 0 0") == "OK 0" }
  expect farm.artist("FRAME orion 0") == "OK a 7 ready"
  expect farm.artist("SHOTS orion") == "OK 1\na 0 0 sky 1"
  expect farm.send("m0", "NEXT") == "WAIT 5"
}

test "a frame may have 32 views" {
  var farm = farm_after(["SHOW orion 1 32", "SHOT orion a 0 0 sky 1"])
  _ = farm.send("m0", "NEXT")
  for view in 0..31 { expect farm.send("m0", "DONE 1 0 {view}") == "OK 1" }
  expect farm.artist("FRAME orion 0") == "OK a 1 rendering 31"
  expect farm.send("m0", "DONE 1 0 31") == "OK 0"
}

test "a machine can only confirm what it was given" {
  var farm = farm_after(["SHOW orion 2 2", "SHOT orion a 0 1 sky 1"])
  expect farm.send("m0", "NEXT") == "RUN 1 orion a sky 1 0:0,1"
  expect farm.send("m1", "DONE 1 0 0") == "ERR gone"
  expect farm.send("m1", "NEXT") == "RUN 2 orion a sky 1 1:0,1"
  expect farm.send("m1", "DONE 1 0 0") == "ERR gone"
  expect farm.send("m1", "DONE 2 0 0") == "ERR outside"
  expect farm.send("m1", "DONE 2 1 2") == "ERR outside"
  expect farm.artist("FRAME orion 0") == "OK a 1 rendering 0,1"
}

test "a machine that asks again gives up its run, but not the views that it confirmed" {
  var farm = farm_after(["SHOW orion 1 3", "SHOT orion a 0 0 sky 1"])
  expect farm.send("m0", "NEXT") == "RUN 1 orion a sky 1 0:0,1,2"
  expect farm.send("m0", "DONE 1 0 1") == "OK 1"
  expect farm.send("m0", "NEXT") == "WAIT 5"
  expect farm.send("m0", "NEXT") == "RUN 2 orion a sky 1 0:0,2"
  expect farm.send("m0", "DONE 1 0 0") == "ERR gone"
}

test "a machine that keeps crashing doesn't keep its frame from the others" {
  var farm = farm_after(["SHOW orion 1 1", "SHOT orion a 0 0 sky 1"])
  expect farm.send("broken", "NEXT sky") == "RUN 1 orion a sky 1 0:0"
  expect farm.send("broken", "NEXT sky") == "WAIT 5"
  expect farm.render("m0") == [0]
}

test "a heartbeat lists what's left, and a run that's left or recalled goes back in the queue" {
  var farm = farm_after(["SHOW orion 1 3", "SHOT orion a 0 0 sky 1"])
  _ = farm.send("m0", "NEXT")
  expect farm.send("m0", "DONE 1 0 0") == "OK 1"
  expect farm.send("m0", "BEAT 1") == "RUN 1 orion a sky 1 0:1,2"
  expect farm.artist("RUNS") == "OK 1\nm0 1 orion a 1"

  expect farm.send("m0", "LEAVE") == "OK"
  expect farm.artist("FRAME orion 0") == "OK a 1 waiting 1,2"

  expect farm.send("m1", "NEXT") == "RUN 2 orion a sky 1 0:1,2"
  expect farm.artist("RECALL m1") == "OK"
  expect farm.artist("RECALL m1") == "ERR missing"
  expect farm.send("m1", "BEAT 2") == "ERR gone"
  expect farm.artist("FRAME orion 0") == "OK a 1 waiting 1,2"
}

test "a RECALL that names a run takes only that run, however often it's repeated" {
  var farm = farm_after(["SHOW a 8 1", "SHOT a s 0 7 x 1"])
  farm.check([
    ("m1", "NEXT", "RUN 1 a s x 1 0:0"),
    ("ann", "RECALL m1 1", "OK"),
    ("ann", "RECALL m1 1", "ERR gone"),
    ("m1", "NEXT", "RUN 2 a s x 1 0:0"),
    ("ann", "RECALL m1 1", "ERR gone"),
    ("m1", "BEAT 2", "RUN 2 a s x 1 0:0"),
    ("ann", "FAILED a", "OK 1\n0 s m1"),
    ("ann", "RECALL m2 2", "ERR gone"),
    ("ann", "RECALL m1 x", "ERR bad"),
    ("ann", "RECALL m1 2 2", "ERR args"),
  ])
}

test "a RECALL of a finished run is no failure, and a dropped shot's run can't be recalled" {
  var farm = farm_after(["SHOW a 2 1", "SHOT a s 0 1 x 1"])
  farm.check([
    ("m1", "NEXT", "RUN 1 a s x 1 0:0"),
    ("m1", "DONE 1 0 0", "OK 0"),
    ("ann", "RUNS", "OK 1\nm1 1 a s 0"),
    ("ann", "RECALL m1 1", "OK"),
    ("ann", "FAILED a", "OK 0"),
    ("ann", "FRAME a 0", "OK s 1 ready"),
    ("m1", "DONE 1 0 0", "ERR gone"),
    ("m1", "NEXT", "RUN 2 a s x 1 1:0"),
    ("ann", "DROP a s", "OK"),
    ("ann", "RECALL m1 2", "ERR gone"),
    ("ann", "RECALL m1", "ERR missing"),
  ])
}

// ## Edits

test "an edit requeues its range and nothing else, widest frames first" {
  var farm = farm_after(["SHOW orion 20 2", "SHOT orion a 0 9 sky 1", "SHOT orion b 10 19 sky 1"])
  expect farm.render_all().size == 20
  expect farm.artist("EDIT orion a 5 9 2") == "OK 5"
  expect farm.artist("FRAME orion 4") == "OK a 1 ready"
  expect farm.artist("FRAME orion 5") == "OK a 2 waiting 0,1"
  expect farm.render_all() == [8, 6, 5, 7, 9]
}

test "views from two revisions never make a frame ready" {
  var farm = farm_after(["SHOW orion 1 2", "SHOT orion a 0 0 sky 1"])
  _ = farm.send("m0", "NEXT")
  expect farm.send("m0", "DONE 1 0 0") == "OK 1"
  expect farm.artist("EDIT orion a 0 0 2") == "OK 1"
  expect farm.send("m0", "BEAT 1") == "RUN 1 orion a sky 1"

  expect farm.send("m1", "NEXT") == "RUN 2 orion a sky 2 0:0,1"
  expect farm.send("m1", "DONE 2 0 0") == "OK 1"
  expect farm.send("m0", "DONE 1 0 1") == "STALE 0"
  expect farm.send("m0", "LEAVE") == "OK"
  expect farm.artist("FRAME orion 0") == "OK a 2 rendering 1"
}

test "a repeated edit loses no work, and one revision may touch two ranges" {
  var farm = farm_after(["SHOW orion 10 1", "SHOT orion a 0 9 sky 1"])
  expect farm.artist("EDIT orion a 2 4 2") == "OK 3"
  _ = farm.render_all()
  expect farm.artist("EDIT orion a 2 4 2") == "OK 0"
  expect farm.artist("EDIT orion a 4 5 2") == "OK 1"
  expect farm.render_all() == [5]
}

test "an edit is refused whole if it leaves its shot, or is older than one of its frames" {
  var farm = farm_after(["SHOW orion 10 1", "SHOT orion a 2 7 sky 1"])
  expect farm.artist("EDIT orion a 5 5 3") == "OK 1"
  expect farm.artist("EDIT orion a 2 5 2") == "ERR stale"
  expect farm.artist("EDIT orion a 1 5 4") == "ERR outside"
  expect farm.artist("EDIT orion a 2 8 4") == "ERR outside"
  expect farm.artist("EDIT orion b 2 7 4") == "ERR missing"
  expect farm.artist("FRAME orion 2") == "OK a 1 waiting 0"
}

// ## Reports

test "the preview gets finer with each pass, and an edit sets it back" {
  var farm = farm_after(["SHOW orion 8 2", "SHOT orion a 0 2 sky 1", "SHOT orion b 3 7 sea 1"])
  var previews = [farm.artist("PREVIEW orion")] + List<Text>()
  while not farm.render("m0").is_empty() { previews.push(farm.artist("PREVIEW orion")) }
  previews.dedup()
  expect previews == ["OK none", "OK 8", "OK 4", "OK 2", "OK 1"]

  expect farm.artist("EDIT orion b 5 6 2") == "OK 2"
  expect farm.artist("PREVIEW orion") == "OK 4"
  expect farm.artist("PREVIEW orion 0 5") == "OK 2"
  expect farm.artist("PREVIEW orion 0 4") == "OK 1"
  expect farm.artist("PREVIEW orion 5 7") == "OK none"
  expect farm.artist("PREVIEW orion 0 8") == "ERR outside"
}

test "a stretch runs across shots, and stops at an edit or at a frame with no shot" {
  var farm = farm_after([
    "SHOW orion 20 1",
    "SHOT orion c 13 19 sky 1",
    "SHOT orion a 0 4 sky 1",
    "SHOT orion b 5 11 sea 1",
  ])
  expect farm.artist("STRETCHES orion 1") == "OK 0"

  _ = farm.render_all()
  expect farm.artist("STRETCHES orion 1") == "OK 2\n0 11\n13 19"
  expect farm.artist("PREVIEW orion") == "OK 8"

  expect farm.artist("EDIT orion a 2 3 2") == "OK 2"
  expect farm.artist("STRETCHES orion 2") == "OK 3\n0 1\n4 11\n13 19"
  expect farm.artist("STRETCHES orion 8") == "OK 1\n4 11"
  expect farm.artist("STRETCHES orion 1 10 14") == "OK 2\n10 11\n13 14"
}

test "one show's frames never count in another's reports" {
  var farm = farm_after(["SHOW orion 4 1", "SHOW orion2 4 1", "SHOW lyra 4 1"])
  expect farm.artist("SHOT orion a 0 1 sky 1") == "OK"
  for show in ["orion2", "lyra"] { expect farm.artist("SHOT {show} a 0 3 sky 1") == "OK" }

  _ = farm.render_all()
  expect farm.artist("EDIT lyra a 0 1 2") == "OK 2"
  for (show, preview, stretch) in [
    ("orion", "4", "0 1"),
    ("orion2", "1", "0 3"),
    ("lyra", "none", "2 3"),
  ] {
    expect farm.artist("PREVIEW {show}") == "OK {preview}"
    expect farm.artist("STRETCHES {show} 1") == "OK 1\n{stretch}"
  }
}

test "a frame that's still rendering isn't ready in any report" {
  var farm = farm_after(["SHOW orion 1 2", "SHOT orion a 0 0 sky 1"])
  _ = farm.send("m0", "NEXT")
  expect farm.send("m0", "DONE 1 0 0") == "OK 1"
  expect farm.artist("SHOTS orion") == "OK 1\na 0 0 sky 0"
  expect farm.artist("PREVIEW orion") == "OK none"
  expect farm.artist("STRETCHES orion 1") == "OK 0"
}

// ## The size of a run

test "a machine gets one frame to be measured by, and then five minutes' work at its latest speed" {
  set_time_limit(120s)
  var farm = farm_in_last_pass()
  expect farm.render("m1", 30s) == [1]
  expect farm.render("m1", 10s) == [3, 5, 7, 9, 11]
  expect farm.render("m1", 0s).size == 15
  expect farm.render("m1", 0s).size == 256

  expect farm.render("slow", 1h).size == 1
  expect farm.render("slow", 1h).size == 1
}

test "a machine is measured again on another scene" {
  var farm = farm_after(["SHOW orion 16 1", "SHOT orion a 0 7 sky 1", "SHOT orion b 8 15 sea 1"])
  farm.render_even_frames("orion")
  expect List.filled_by(4, _ => farm.render("m1").size) == [1, 3, 1, 3]
}

test "views that are confirmed together, or twice, don't make a machine look faster" {
  var farm = farm_after(["SHOW orion 64 2", "SHOT orion a 0 63 sky 1"])
  farm.render_even_frames("orion")
  id = Int(farm.state.next_run)
  _ = farm.send("m1", "NEXT")
  farm.now += 100s
  for view in [0, 0, 1, 1] {
    expect farm.send("m1", "DONE {id} 1 {view}").starts_with("OK")
  }

  expect farm.render("m1") == [3, 5, 7]
}

test "a run that takes twice its time keeps only the frame that it has reached" {
  var farm = farm_after(["SHOW orion 8 1", "SHOT orion a 0 7 sky 1"])
  farm.render_even_frames("orion")
  expect farm.send("m0", "NEXT") == "RUN 4 orion a sky 1 1:0 3:0 5:0 7:0"
  farm.now += 599s
  expect farm.send("m0", "DONE 4 1 0") == "OK 3"
  farm.now += 1s
  expect farm.send("m0", "BEAT 4") == "RUN 4 orion a sky 1 3:0"
  expect farm.render("m1") == [5]
  expect farm.send("m0", "DONE 4 3 0") == "OK 0"
  expect farm.send("m0", "DONE 4 7 0") == "STALE 0"
}

test "a run has one revision, and an edit takes only its own frames from it" {
  var farm = farm_after(["SHOW orion 8 1", "SHOT orion a 0 7 sky 1"])
  farm.render_even_frames("orion")
  expect farm.artist("EDIT orion a 7 7 2") == "OK 1"
  expect farm.send("m0", "NEXT") == "RUN 4 orion a sky 1 1:0 3:0 5:0"
  expect farm.artist("EDIT orion a 3 3 2") == "OK 1"
  expect farm.send("m0", "DONE 4 3 0") == "STALE 2"
  expect farm.send("m0", "DONE 4 5 0") == "OK 1"
  expect farm.send("m0", "BEAT 4") == "RUN 4 orion a sky 1 1:0"
}

// ## Loaded scenes

test "a machine gets the scene that it has loaded" {
  var farm = farm_with_two_scenes()
  expect farm.shot_for("m1", "NEXT sea") == "b"
  expect farm.shot_for("m2", "NEXT sea") == "b"
  expect farm.shot_for("m3", "NEXT sky") == "a"
}

test "a machine that has to load a scene gets the one that the fewest others are on" {
  var farm = farm_with_two_scenes()
  expect farm.shot_for("m1", "NEXT") == "a"
  expect farm.shot_for("m2", "NEXT moon") == "b"
  expect farm.shot_for("m3", "NEXT sea") == "b"
  expect farm.shot_for("m4", "NEXT") == "a"
}

test "a loaded scene doesn't get ahead of a wider frame" {
  var farm = farm_with_two_scenes()
  expect farm.artist("EDIT orion b 10 10 2") == "OK 1"
  expect farm.shot_for("m1", "NEXT sky") == "b"
}

test "new work waits for an idle machine that has its scene, and then others may help" {
  var farm = farm_with_idle_machine()
  expect farm.shot_for("cold", "NEXT sea") == "wait"
  expect farm.shot_for("warm", "NEXT sky") == "a"
  expect farm.shot_for("cold", "NEXT sea") == "a"
}

test "new work waits ten seconds at most for an idle machine" {
  var farm = farm_with_idle_machine()
  farm.now += 9s
  expect farm.shot_for("cold", "NEXT") == "wait"
  farm.now += 1s
  expect farm.shot_for("cold", "NEXT") == "a"
}

test "an idle machine that leaves or unloads its scene holds nobody up" {
  var farm = farm_with_idle_machine()
  expect farm.send("warm", each("LEAVE", "NEXT")) != "WAIT 5"
  expect farm.shot_for("cold", "NEXT") == "a"
}

// ## Dropping

test "a dropped shot's run ends, and can't confirm for the shot that replaces it" {
  var farm = farm_after(["SHOW orion 2 1", "SHOT orion a 0 0 sky 1", "SHOT orion b 1 1 sky 1"])
  expect farm.send("m0", "NEXT") == "RUN 1 orion a sky 1 0:0"
  expect farm.send("m1", "NEXT") == "RUN 2 orion b sky 1 1:0"
  expect farm.artist("DROP orion a") == "OK"
  expect farm.artist("SHOT orion a 0 0 sea 1") == "OK"

  expect farm.send("m0", "DONE 1 0 0") == "ERR gone"
  expect farm.send("m1", "DONE 2 1 0") == "OK 0"
  expect farm.send("m0", "NEXT") == "RUN 3 orion a sea 1 0:0"
}

test "dropping a shot keeps the views of the shots before and after it" {
  var farm = farm_after([
    "SHOW orion 6 1",
    "SHOT orion a 0 1 sky 1",
    "SHOT orion b 2 3 sky 1",
    "SHOT orion c 4 5 sky 1",
  ])
  _ = farm.render_all()
  expect farm.artist("DROP orion b") == "OK"
  expect farm.artist("SHOTS orion") == "OK 2\na 0 1 sky 2\nc 4 5 sky 2"
  expect farm.artist("STRETCHES orion 1") == "OK 2\n0 1\n4 5"
}

test "a show can be dropped once it has no shots" {
  var farm = farm_after(["SHOW orion 9 1", "SHOT orion a 0 8 sky 1"])
  expect farm.artist("DROP orion") == "ERR used"
  for line in ["DROP orion a", "DROP orion"] {
    expect farm.artist(line) == "OK"
    expect farm.artist(line) == "ERR missing"
  }

  expect farm.state.frames.size() == 0
  expect farm.send("m0", "NEXT") == "WAIT 5"
}

// ## Failures

test "a machine that has crashed twice on a frame moves on to a healthy show" {
  var farm =
    farm_after(["SHOW a 1 1", "SHOT a s 0 0 broken 1", "SHOW b 4 1", "SHOT b s 0 3 good 1"])
  expect farm.repeat("m1", "NEXT", 5) == [
    "RUN 1 a s broken 1 0:0",
    "WAIT 5",
    "RUN 2 a s broken 1 0:0",
    "WAIT 5",
    "RUN 3 b s good 1 0:0",
  ]
  expect farm.artist("FRAME a 0") == "OK s 1 waiting 0"
  expect farm.artist("FAILED a") == "OK 1\n0 s m1,m1"
}

test "a machine doesn't reserve a scene for a frame that it can't be given" {
  var farm = farm_after(["SHOW a 1 1", "SHOT a s 0 0 x 1"])
  expect farm.repeat("m1", "NEXT x", 5)
    == ["RUN 1 a s x 1 0:0", "WAIT 5", "RUN 2 a s x 1 0:0", "WAIT 5", "WAIT 5"]
  expect farm.send("m2", "NEXT") == "RUN 3 a s x 1 0:0"
}

test "a frame's fifth failure sets it aside with the views that it has" {
  var farm = farm_after(["SHOW a 2 2", "SHOT a s 0 1 x 1"])
  _ = farm.send("m1", "NEXT")
  expect farm.send("m1", "DONE 1 0 0") == "OK 1"
  expect farm.artist("RECALL m1") == "OK"
  for machine in ["m2", "m3"] { _ = farm.repeat(machine, "NEXT", 4) }

  expect farm.artist("FRAME a 0") == "OK s 1 aside 1"
  expect farm.render_all() == [1]
  expect farm.artist("STRETCHES a 1") == "OK 1\n1 1"
}

test "leaving isn't a failure, and a new view clears a frame's failures" {
  var farm = farm_after(["SHOW a 1 2", "SHOT a s 0 0 x 1"])
  for line in ["NEXT", "LEAVE"] { _ = farm.send("m1", line) }
  expect farm.artist("FAILED a") == "OK 0"

  farm.now += 60s
  expect farm.repeat("m1", "NEXT", 3)[2] == "RUN 3 a s x 1 0:0,1"
  expect farm.artist("FAILED a") == "OK 1\n0 s m1"
  expect farm.send("m1", "DONE 3 0 0") == "OK 1"
  expect farm.artist("FAILED a") == "OK 0"
}

test "a view that's confirmed again clears no failure" {
  var farm = farm_after(["SHOW a 1 2", "SHOT a s 0 0 x 1"])
  for id in [1, 2] {
    _ = farm.send("m1", "NEXT")
    expect farm.send("m1", "DONE {id} 0 0") == "OK 1"
    expect farm.send("m1", "NEXT") == "WAIT 5"
  }

  expect farm.artist("FAILED a") == "OK 1\n0 s m1,m1"
}

test "an edit clears the failures of just the frames that it requeues" {
  var farm = farm_after(["SHOW a 2 1", "SHOT a s 0 1 x 1"])
  _ = farm.repeat("m1", "NEXT", 8)
  expect farm.artist("FAILED a") == "OK 2\n0 s m1,m1\n1 s m1,m1"
  expect farm.artist("EDIT a s 0 1 1") == "OK 0"
  expect farm.artist("FAILED a") == "OK 2\n0 s m1,m1\n1 s m1,m1"

  expect farm.artist("EDIT a s 1 1 2") == "OK 1"
  expect farm.artist("FAILED a") == "OK 1\n0 s m1,m1"
  expect farm.send("m1", "NEXT") == "RUN 5 a s x 2 1:0"
}

test "only a run's first unfinished frame gets a failure" {
  var farm = farm_after(["SHOW a 8 1", "SHOT a s 1 7 x 1"])
  expect farm.render("m1") == [4]
  expect farm.repeat("m1", "NEXT x", 2) == ["RUN 2 a s x 1 2:0 6:0", "WAIT 5"]
  expect farm.artist("FAILED a") == "OK 1\n2 s m1"
}

test "failed frames are listed in the order in which they play, and go with a dropped shot" {
  var farm = farm_after(["SHOW a 3 1", "SHOT a late 2 2 x 1", "SHOT a early 0 1 x 1"])
  _ = farm.repeat("m1", "NEXT", 10)
  expect farm.artist("FAILED a") == "OK 3\n0 early m1,m1\n1 early m1\n2 late m1,m1"
  expect farm.artist("FAILED a 1 1") == "OK 1\n1 early m1"

  for line in ["DROP a early", "SHOT a early 0 1 x 1"] { expect farm.artist(line) == "OK" }
  expect farm.artist("FAILED a") == "OK 1\n2 late m1,m1"
}

test "a retry clears one shot's failures, and leaves its views and its runs" {
  var farm = farm_after(["SHOW a 2 2", "SHOT a s 0 0 x 1", "SHOT a t 1 1 x 1"])
  for line in ["NEXT", "DONE 1 0 0"] { _ = farm.send("m1", line) }
  _ = farm.repeat("m1", "NEXT", 5)
  expect farm.send("m2", "NEXT") == "RUN 4 a s x 1 0:1"

  expect farm.artist("RETRY a s") == "OK 1"
  expect farm.artist("FAILED a") == "OK 1\n1 t m1"
  expect farm.send("m2", "BEAT 4") == "RUN 4 a s x 1 0:1"
  for line in ["RETRY b s", "RETRY a u"] { expect farm.artist(line) == "ERR missing" }
}

test "a run passes over the frames that its machine can't be given, and has the rest in order" {
  var farm = farm_after(["SHOW a 12 1", "SHOT a s 0 11 x 1"])
  farm.render_even_frames("a")

  // Frame 3's revision would end a run that it was waiting for.
  expect farm.artist("EDIT a s 3 3 2") == "OK 1"
  _ = farm.send("m3", "NEXT")
  _ = farm.repeat("m1", "NEXT", 4)
  _ = farm.repeat("m2", "NEXT", 8)
  expect farm.send("m3", "LEAVE") == "OK"
  expect farm.artist("FAILED a") == "OK 2\n3 s m1,m1,m2,m2\n5 s m2,m2"

  expect farm.artist("EDIT a s 0 0 2") == "OK 1"
  expect farm.render("m1", 100s) == [0]
  expect farm.render("m1") == [1, 5, 7]
  expect farm.render("m3") == [3]
}

test "an idle machine's reservation depends on the first frame that the caller would get" {
  var farm = farm_after(["SHOW a 6 1", "SHOT a s 0 5 x 1"])
  _ = farm.render_all()
  expect farm.artist("EDIT a s 1 1 2") == "OK 1"
  _ = farm.repeat("barred", "NEXT", 4)
  _ = farm.repeat("warm", "NEXT x", 5)
  expect farm.artist("EDIT a s 3 3 2") == "OK 1"

  expect farm.send("barred", "NEXT") == "WAIT 5"
  expect farm.render("cold") == [1]
  expect farm.send("cold", "NEXT") == "WAIT 5"
}

// ## FAIL

test "a FAIL takes one frame from its run, and the rest carry on" {
  var farm = farm_with_four_frames_out()
  expect farm.send("m1", "FAIL 3 3") == "OK 3"
  expect farm.send("m1", "BEAT 3") == "RUN 3 a s x 1 1:0 5:0 7:0"
  for line in ["FAIL 3 3", "DONE 3 3 0"] { expect farm.send("m1", line) == "STALE 3" }

  // A frame that's ready or edited gets no failure.
  expect farm.send("m1", "DONE 3 1 0") == "OK 2"
  expect farm.send("m1", "FAIL 3 1") == "STALE 2"
  expect farm.artist("EDIT a s 5 5 2") == "OK 1"
  expect farm.send("m1", "FAIL 3 5") == "STALE 1"
  expect farm.artist("FAILED a") == "OK 1\n3 s m1,m1"

  for (machine, line, reply) in [
    ("m1", "FAIL 3 2", "ERR outside"),
    ("m1", "FAIL 2 2", "ERR gone"),
    ("m1", "FAIL 3 x", "ERR bad"),
    ("m1", "FAIL 3", "ERR args"),
    ("m2", "FAIL 3 7", "ERR gone"),
  ] {
    expect farm.send(machine, line) == reply
  }

  expect farm.artist("PRIORITY a 0 7 7") == "OK"
  expect farm.send("m1", "FAIL 3 7") == "WAIT 5"
  expect farm.artist("FRAME a 7") == "OK s 1 paused 0"
  expect farm.send("m1", "NEXT x") == "RUN 4 a s x 2 5:0"
  expect farm.send("m2", "NEXT") == "RUN 5 a s x 1 3:0"
  expect farm.send("m2", "DONE 5 3 0") == "OK 0"
  expect farm.artist("FAILED a") == "OK 1\n7 s m1,m1"
}

test "a repeated FAIL leaves the frame with the machine that has it now" {
  var farm = farm_after(["SHOW a 1 1", "SHOT a s 0 0 x 1"])
  _ = farm.send("m1", "NEXT")
  expect farm.repeat("m1", "FAIL 1 0", 2) == ["WAIT 5", "STALE 0"]
  expect farm.send("m2", "NEXT") == "RUN 2 a s x 1 0:0"
  expect farm.send("m1", "FAIL 1 0") == "STALE 0"
  expect farm.send("m2", "BEAT 2") == "RUN 2 a s x 1 0:0"
  expect farm.artist("FAILED a") == "OK 1\n0 s m1,m1"
}

test "after ten minutes, a machine can only FAIL the frame that it has reached" {
  var farm = farm_with_four_frames_out()
  farm.now += 599s
  expect farm.send("m1", "FAIL 3 7") == "OK 3"
  farm.now += 1s
  expect farm.send("m1", "FAIL 3 3") == "STALE 1"
  expect farm.send("m1", "FAIL 3 1") == "WAIT 5"
  expect farm.artist("FAILED a") == "OK 2\n1 s m1,m1\n7 s m1,m1"
}

test "a FAIL isn't a view, for sizing a run or for the time to finish" {
  var farm = farm_after(["SHOW a 20 1", "SHOT a s 0 19 x 1"])
  for _ in 0..10 { farm.fail_next_frame("m1") }
  expect farm.artist("ETA a") == "OK 20 0 20 unknown"
}

test "a FAIL gives just one failure if two would be too many, in all or from two machines" {
  // Each of the first machines gives up a run, and then each of the second sends a FAIL.
  for (crashing, failing, failures, stage) in [
    ("m1", "m1", "m1,m1", "waiting"),
    ("m1", "m1 m2", "m1,m1,m2,m2", "waiting"),
    ("m1 m2", "m1 m2", "m1,m2,m1,m2", "waiting"),
    ("m1 m2 m2", "m1", "m1,m2,m2,m1", "waiting"),
    ("m1 m2", "m3", "m1,m2,m3,m3", "waiting"),
    ("m1 m2 m3", "m1", "m1,m2,m3,m1,m1", "aside"),
    ("m1 m2 m2 m3", "m1", "m1,m2,m2,m3,m1", "aside"),
    ("m1 m1 m2 m2", "m3", "m1,m1,m2,m2,m3", "aside"),
  ] {
    var farm = farm_after(["SHOW a 1 1", "SHOT a s 0 0 x 1"])
    for machine in crashing.words() { _ = farm.repeat(machine, "NEXT", 2) }
    for machine in failing.words() {
      farm.fail_next_frame(machine)
      expect farm.send(machine, "NEXT") == "WAIT 5"
    }

    expect farm.artist("FAILED a") == "OK 1\n0 s {failures}"
    expect farm.artist("FRAME a 0") == "OK s 1 {stage} 0"
  }
}

// ## Resting after LEAVE

test "a machine that gives back a frame rests for a minute, and the others carry on" {
  var farm = farm_after(["SHOW a 8 1", "SHOT a s 0 7 x 1"])
  farm.check([
    ("m1", "NEXT", "RUN 1 a s x 1 0:0"),
    ("m1", "LEAVE", "OK"),
    ("m1", "NEXT x", "WAIT 5"),
    ("m2", "NEXT", "RUN 2 a s x 1 0:0"),
    ("m2", "DONE 2 0 0", "OK 0"),
    ("m2", "LEAVE", "OK"),
    ("m2", "NEXT", "RUN 3 a s x 1 4:0"),
    ("ann", "FAILED a", "OK 0"),
  ])

  farm.now += 55s
  farm.check([("m1", "NEXT x", "WAIT 5"), ("m1", "LEAVE", "OK")])
  farm.now += 4_999ms
  expect farm.send("m1", "NEXT x") == "WAIT 5"
  farm.now += each(1ms, 5_001ms)
  expect farm.send("m1", "NEXT x") == "RUN 4 a s x 1 2:0"
}

test "a LEAVE starts no rest if an edit has taken the run's frames" {
  var farm = farm_after(["SHOW a 1 1", "SHOT a s 0 0 x 1"])
  farm.check([
    ("m1", "NEXT", "RUN 1 a s x 1 0:0"),
    ("ann", "EDIT a s 0 0 2", "OK 1"),
    ("m1", "LEAVE", "OK"),
    ("m1", "NEXT", "RUN 2 a s x 2 0:0"),
  ])
}

test "a rest outlasts the shot that caused it" {
  var farm = farm_after(["SHOW a 2 1", "SHOT a s 0 1 x 1"])
  farm.check([
    ("m1", "NEXT", "RUN 1 a s x 1 0:0"),
    ("ann", "PRIORITY a 0 0 0", "OK"),
    ("m1", "LEAVE", "OK"),
    ("ann", "FRAME a 0", "OK s 1 paused 0"),
    ("ann", "RETRY a s", "OK 0"),
    ("ann", "DROP a s", "OK"),
    ("ann", "SHOT a t 0 1 y 1", "OK"),
    ("m1", "NEXT y", "WAIT 5"),
    ("m2", "NEXT", "RUN 2 a t y 1 1:0"),
  ])
}

// ## Putting a shot off

test "a shot with ten failures goes last, until its machine confirms a view there" {
  var farm = farm_with_shot_put_off()
  farm.check([
    ("m1", "NEXT bad", "RUN 6 b t good 1 2:0"),
    ("m1", "DONE 6 2 0", "OK 0"),
    ("m1", "NEXT", "RUN 7 b t good 1 1:0 3:0"),
    ("m1", "DONE 7 1 0", "OK 1"),
    ("m1", "DONE 7 3 0", "OK 0"),
    ("m1", "NEXT", "RUN 8 a s bad 1 24:0"),
    ("m1", "DONE 8 24 0", "OK 0"),
    ("ann", "EDIT b t 2 2 2", "OK 1"),
    ("m1", "NEXT", "RUN 9 a s bad 1 40:0 56:0"),
  ])
}

test "a shot is put off for one machine alone, and only within a level" {
  var farm = farm_with_shot_put_off()
  farm.check([
    ("m2", "NEXT", "RUN 6 a s bad 1 0:0"),
    ("ann", "PRIORITY a 6 63 63", "OK"),
    ("m1", "NEXT", "RUN 7 a s bad 1 63:0"),
  ])
}

test "a retry or an edit of the shot clears the tally" {
  var farm = farm_with_shot_put_off()
  (line, reply, run) = each(
    ("RETRY a s", "OK 5", "RUN 6 a s bad 1 0:0"),
    ("EDIT a s 63 63 2", "OK 1", "RUN 6 a s bad 1 24:0"),
    ("EDIT a s 0 63 1", "OK 0", "RUN 6 b t good 1 2:0"),
    ("EDIT b t 1 1 2", "OK 1", "RUN 6 b t good 1 2:0"),
    ("RETRY b t", "OK 0", "RUN 6 b t good 1 2:0"),
  )

  expect farm.artist(line) == reply
  expect farm.send("m1", "NEXT") == run
}

test "a shot is put off until 30 minutes after the latest failure, and the tally outlasts that" {
  var farm = farm_with_shot_put_off()
  farm.now += each(30m, 31m)
  farm.check([("m1", "NEXT", "RUN 6 a s bad 1 24:0"), ("m1", "FAIL 6 24", "WAIT 5")])
  farm.now += each(0s, 30m - 1ms)
  expect farm.send("m1", "NEXT") == "RUN 7 b t good 1 2:0"
}

test "a FAIL that adds one failure counts as one" {
  var farm = farm_after(["SHOW a 64 1", "SHOT a s 0 63 bad 1", "SHOW b 2 1", "SHOT b t 1 1 good 1"])
  _ = farm.repeat("m1", "NEXT", 2)
  for _ in 0..4 { farm.fail_next_frame("m1") }
  expect farm.repeat("m1", "NEXT", 5)
    == ["RUN 6 a s bad 1 8:0", "WAIT 5", "RUN 7 a s bad 1 8:0", "WAIT 5", "RUN 8 b t good 1 1:0"]
}

test "a dropped shot's tallies go with it" {
  var farm = farm_with_shot_put_off()
  for line in ["DROP a s", "SHOT a s 0 63 bad 2"] { expect farm.artist(line) == "OK" }
  expect farm.state.tallies.size() == 0
  expect farm.send("m1", "NEXT") == "RUN 6 a s bad 2 0:0"
}

test "two machines don't wait for each other when one puts off the shot that it has loaded" {
  var farm = farm_with_shot_put_off()
  for show in ["a", "b"] { expect farm.artist("PRIORITY {show} 0") == "OK" }
  farm.check([
    ("m1", "NEXT bad", "WAIT 5"),
    ("m2", "NEXT good", "WAIT 5"),
    ("ann", "PRIORITY a 5 1 7", "OK"),
    ("m2", "NEXT good", "WAIT 5"),  // m1 would take a's frames, so they're reserved for it.
    ("ann", "PRIORITY b 5", "OK"),
    ("m1", "NEXT bad", "WAIT 5"),  // It now passes them over for b's, which are reserved for m2.
    ("m2", "NEXT good", "RUN 6 a s bad 1 4:0"),
    ("m1", "NEXT bad", "RUN 7 b t good 1 2:0"),
  ])
}

test "two shots that are put off go in the usual order, ahead of a lower level but not their own" {
  var farm = farm_after(["SHOW a 64 1", "SHOT a s 0 63 x 1"])
  for at, number in [0, 32, 16, 48, 8] {
    expect farm.send("m1", "NEXT") == "RUN {at + 1} a s x 1 {number}:0"
    expect farm.send("m1", "FAIL {at + 1} {number}") == "WAIT 5"
  }

  for line in ["SHOW b 128 1", "SHOT b t 0 127 y 1"] { expect farm.artist(line) == "OK" }
  for at, number in [0, 64, 32, 96, 16] {
    expect farm.send("m1", "NEXT") == "RUN {at + 6} b t y 1 {number}:0"
    expect farm.send("m1", "FAIL {at + 6} {number}") == "WAIT 5"
  }

  farm.check([
    ("ann", "SHOW c 1 1", "OK"),
    ("ann", "PRIORITY c 4", "OK"),
    ("ann", "SHOT c u 0 0 z 1", "OK"),
    ("m1", "NEXT x", "RUN 11 b t y 1 48:0"),
    ("m1", "FAIL 11 48", "WAIT 5"),
    ("ann", "PRIORITY c 5", "OK"),
    ("m1", "NEXT y", "RUN 12 c u z 1 0:0"),
  ])
}

// ## Levels

test "levels are listed as the longest ranges, without those at level 5" {
  var farm = farm_after(["SHOW a 10 1", "SHOW b 10 1"])
  for (line, listed) in [
    ("PRIORITY a 7", "OK 1\n0 9 7"),
    ("PRIORITY a 0 3 4", "OK 3\n0 2 7\n3 4 0\n5 9 7"),
    ("PRIORITY a 5 4 6", "OK 3\n0 2 7\n3 3 0\n7 9 7"),
    ("PRIORITY a 7 3 6", "OK 1\n0 9 7"),
    ("PRIORITY a 5", "OK 0"),
  ] {
    expect farm.artist(line) == "OK"
    expect farm.artist("PRIORITIES a") == listed
    expect farm.artist("PRIORITIES b") == "OK 0"
  }
}

test "a level needs a part that its show has, and a show holds 1,000 ranges" {
  var farm = farm_after(["SHOW a 3000 1"])
  expect farm.artist("PRIORITY a 10") == "ERR bad"
  expect farm.artist("PRIORITY z 9") == "ERR missing"
  expect farm.artist("PRIORITIES z") == "ERR missing"
  expect farm.artist("PRIORITY a 9 0 3000") == "ERR outside"
  expect farm.artist("PRIORITY a 9 1") == "ERR args"

  for number in 0..2000 by 2 { expect farm.artist("PRIORITY a 9 {number} {number}") == "OK" }
  expect farm.artist("PRIORITY a 9 2000 2000") == "ERR full"
  expect farm.artist("PRIORITY a 9 1999 2000") == "OK"

  // Splitting a range makes one more too.
  expect farm.artist("PRIORITY a 5 1999 1999") == "ERR full"
  listed = farm.artist("PRIORITIES a")
  expect listed.starts_with("OK 1000\n0 0 9\n") and listed.ends_with("\n1998 2000 9")
}

test "the highest level goes first, in any show" {
  var farm = farm_with_urgent_part()
  expect ["m1", "m2", "m3", "m4"].map(machine => farm.send(machine, "NEXT x"))
    == ["RUN 1 b s y 1 4:0,1", "RUN 2 b s y 1 3:0,1", "RUN 3 b s y 1 5:0,1", "RUN 4 a s x 1 0:0"]
}

test "a level belongs to its frame numbers, outlasts edits and shots, and goes with its show" {
  var farm = farm_after(["SHOW a 10 1", "PRIORITY a 0", "SHOT a s 0 3 x 1"])
  expect farm.send("m1", "NEXT") == "WAIT 5"
  expect farm.artist("EDIT a s 0 3 2") == "OK 4"
  expect farm.artist("FRAME a 0") == "OK s 2 paused 0"

  for line in ["DROP a s", "PRIORITY a 5 2 8"] { expect farm.artist(line) == "OK" }
  expect farm.artist("PRIORITIES a") == "OK 2\n0 1 0\n9 9 0"

  for line in ["DROP a", "SHOW a 10 1"] { expect farm.artist(line) == "OK" }
  expect farm.artist("PRIORITIES a") == "OK 0"
}

test "a run has one level, and passes over frames of others" {
  var farm =
    farm_after(["SHOW a 16 1", "SHOT a s 0 15 x 1", "PRIORITY a 7 1 3", "PRIORITY a 7 9 9"])
  expect farm.render("m1") == [2]
  expect farm.send("m1", "NEXT x") == "RUN 2 a s x 1 1:0 3:0 9:0"
  expect farm.send("m2", "NEXT") == "RUN 3 a s x 1 0:0"
}

test "a machine that can't be given the higher level gets the lower" {
  var farm = farm_after(["SHOW a 2 1", "SHOT a s 0 1 x 1", "PRIORITY a 9 1 1"])
  expect farm.repeat("m1", "NEXT", 5)
    == ["RUN 1 a s x 1 1:0", "WAIT 5", "RUN 2 a s x 1 1:0", "WAIT 5", "RUN 3 a s x 1 0:0"]
  expect farm.send("m2", "NEXT") == "RUN 4 a s x 1 1:0"
}

test "a machine waits for a reserved frame, and isn't given one of a lower level" {
  var farm = farm_with_idle_machine()
  for line in ["SHOW b 1 1", "PRIORITY b 4", "SHOT b s 0 0 sea 1"] {
    expect farm.artist(line) == "OK"
  }

  expect farm.shot_for("cold", "NEXT sea") == "wait"
  expect farm.artist("PRIORITY orion 0") == "OK"
  expect farm.shot_for("cold", "NEXT sea") == "s"
}

test "pausing leaves a frame's run, its views and its failures" {
  var farm = farm_after(["SHOW a 2 2", "SHOT a s 0 1 x 1"])
  for machine in ["m1", "m2"] { _ = farm.repeat(machine, "NEXT", 4) }
  _ = farm.repeat("m3", "NEXT", 3)
  expect farm.artist("PRIORITY a 0") == "OK"
  expect farm.artist("FRAME a 0") == "OK s 1 aside 0,1"
  expect farm.send("m3", "DONE 6 1 0") == "OK 1"
  expect farm.send("m3", "NEXT") == "WAIT 5"
  expect farm.artist("FAILED a") == "OK 2\n0 s m1,m1,m2,m2,m3\n1 s m3"

  expect farm.artist("RETRY a s") == "OK 2"
  expect farm.artist("FRAME a 0") == "OK s 1 paused 0,1"
  expect farm.send("m3", "NEXT") == "WAIT 5"
  expect farm.artist("PRIORITY a 1 1 1") == "OK"
  expect farm.send("m3", "NEXT") == "RUN 7 a s x 1 1:1"
}

test "an edit brings back a frame that's set aside, but leaves it paused" {
  var farm = farm_after(["SHOW a 1 2", "SHOT a s 0 0 x 1"])
  farm.check([
    ("m1", "NEXT", "RUN 1 a s x 1 0:0,1"),
    ("m1", "DONE 1 0 0", "OK 1"),
    ("m1", "FAIL 1 0", "WAIT 5"),
  ])

  for machine in ["m2", "m3"] { farm.fail_next_frame(machine) }
  farm.check([
    ("ann", "PRIORITY a 0", "OK"),
    ("ann", "FRAME a 0", "OK s 1 aside 1"),
    ("ann", "EDIT a s 0 0 2", "OK 1"),
    ("ann", "FRAME a 0", "OK s 2 paused 0,1"),
    ("ann", "FAILED a", "OK 0"),
    ("ann", "ETA a", "OK 0 1 0 0"),
    ("ann", "PRIORITY a 5", "OK"),
    ("m1", "NEXT", "RUN 4 a s x 2 0:0,1"),
  ])
}

// ## The time to finish

test "a part's work is all that has a turn no later than its own, in any show" {
  var farm = farm_with_urgent_part()
  for machine in ["m1", "m2", "m3", "m4"] { _ = farm.send(machine, "NEXT x") }
  expect farm.artist("ETA b 3 5") == "OK 3 0 6 unknown"
  expect farm.artist("ETA a 0 0") == "OK 1 0 9 unknown"
  expect farm.artist("ETA a") == "OK 8 0 24 unknown"
  expect farm.artist("ETA z") == "ERR missing"
  expect farm.artist("ETA a 0 8") == "ERR outside"
}

test "the time comes from the views of the last 30 minutes, once there are ten" {
  var farm = farm_after(["SHOW a 20 10", "SHOT a s 0 9 x 1"])
  began = farm.now
  _ = farm.send("m1", "NEXT")
  for view in 0..9 {
    farm.now += 10s
    for _ in 0..2 { expect farm.send("m1", "DONE 1 0 {view}") == "OK 1" }  // A repeat isn't new.
  }

  farm.now = began + 95s
  expect farm.artist("ETA a") == "OK 10 10 91 unknown"
  farm.now = began + 100s
  expect farm.send("m1", "DONE 1 0 9") == "OK 0"

  farm.now = began + 110s
  expect farm.artist("ETA a") == "OK 9 10 90 900"
  expect farm.artist("ETA a 4 4") == "OK 1 0 20 200"
  expect farm.artist("ETA a 0 0") == "OK 0 0 0 0"

  for (second, time) in [(1_809, "16191"), (1_810, "unknown"), (1_815, "unknown")] {
    farm.now = began + Duration.from_seconds(second)
    expect farm.artist("ETA a") == "OK 9 10 90 {time}"
  }
}

test "the time is rounded up, and views that are too old to count aren't kept" {
  var farm = farm_after(["SHOW a 2 32", "SHOT a s 0 1 x 1"])
  expect farm.render("m1", 100s) == [0]

  // There are 18 views in the last 30 minutes, and the oldest came 1,700 seconds ago.
  expect farm.artist("ETA a") == "OK 1 0 32 3023"
  expect farm.state.views_by_second.size() == 18
}
