# Notes

## Open questions
There are none.

## Rules that must always hold
1. A frame is called ready only when every one of its views has been confirmed for its current revision.
2. A confirmed view is kept until its frame is edited or its shot is dropped. A `FAIL`, or losing a machine or the server, requeues only the views that weren't confirmed.
3. An edit never touches a frame outside its range.
4. No frame is out with two machines at once, and none is forgotten. Each is ready, out with one machine, waiting (even if it's put off), paused, or set aside and listed by `FAILED`. A paused frame is never handed out, and waits again once its level is raised.
5. No machine is handed a frame while one that it may be given waits at a higher level, or at the same level and more widely spaced. The one exception is that within a level, the shots that a machine puts off go after all the others, and then in that same order.
6. The reports can be trusted. The preview is complete and no finer one is, and a stretch has no frame that isn't ready.
7. Only an artist changes a show, and only the machine that has a frame confirms its views or can `FAIL` it.
8. A frame that keeps failing never stops the other frames, and the failures of two machines alone never set a frame aside.
9. A `RECALL` that names a run touches no other run.
10. Changing a level changes no view, revision, failure or run, and no level outside its part.
11. A `FAIL` gives a failure to no frame but the one that it names.
12. A machine never loses its run for time that it spent waiting for the server to answer a request that breaks its silence. A refused request doesn't break its silence, however long it waited.

## Other rules
### Shots and edits
- An edit stays within one shot. It leaves alone the frames that already have its revision, and is refused whole if any has a newer one.
- Each frame has its own revision. Those outside an edit keep theirs, and are handed out with it, so a scene's older revisions have to stay available.
- A dropped shot may come back at a revision that it has had before.
- Repeating a `SHOW` or a `SHOT` gives `ERR exists`, and repeating a `DROP` gives `ERR missing`.

### Handing out work
- A level belongs to the show's frame number, whether or not a shot has it. It outlasts edits, dropped shots and restarts, and goes with a dropped show. A new run's frames all have one level, and runs that are already out carry on when it changes.
- A frame that's paused or set aside holds up nothing, and a machine with two failures on a frame is given work as if that frame weren't waiting.
- An idle machine's reservation keeps a shot from a caller only if it may itself be given the first frame that this caller would get from the shot.
- A machine that's told to wait while it's passing over a shot that it puts off reserves no scene, or two machines could each wait for the other.
- A resting machine's `NEXT` gets `WAIT 5`. A `LEAVE` that gives back no frame neither starts nor changes a rest, and a restart forgets it.
- If all the frames whose turn has come are reserved for idle machines, the caller is told to wait, even though frames of a lower level, or of a shot that it puts off, are waiting.
- A scene counts as loaded by its name, whatever the revision or the show.
- Ties between shots go to the one that was submitted first.
- A machine that sends `NEXT` with frames unfinished is told to wait, so that another can take them.
- A run outlasts the `DONE` or `FAIL` of its last frame, so repeating that `FAIL` gives `STALE 0`. The `WAIT 5` that a `FAIL` gets reserves no scene.
- Speeds aren't saved, so after a restart each machine's first new run is one frame. A run that was already out has ten minutes from its machine's next call.

### Failures
- A `FAIL` gives one failure, and not two, if the frame has four already, or if the second would be that machine's third and fewer than three machines have failed the frame.
- Nothing but a `FAIL`, a `NEXT`, a `RECALL` or silence gives a failure. Failures survive a restart, and go with a dropped shot. A frame that's set aside keeps its views.
- Every machine's tally for a shot returns to 0 on an `EDIT` that requeues any of it, its `RETRY` or `DROP`, or a restart.

### Silence
- A machine breaks its silence with a `NEXT`, `DONE`, `FAIL`, `BEAT` or `LEAVE` that's accepted or gets `ERR down`, and its two minutes start from the reply. A report or any other refusal doesn't count.
- A machine keeps its run while the server holds up a request that's then refused. If its two minutes are up by then, it has five or ten seconds more in which to call again.
- Time spent waiting on the server does count toward a run's ten minutes and its measured speed.
- A restart gives each machine a fresh two minutes, and one that stays silent for those gets a failure like any other. A freeze of the server counts as five seconds of silence at most.
- A view has no time limit, so a machine whose renderer hangs while its heartbeats go on keeps its current frame until an artist recalls it.
- A view from a machine that was given up on is refused, even if nobody else has the frame yet.

### Reports
- A frame at level 0 that's out with a machine is `rendering`, and can still get a failure. One that's set aside is `aside`. `ETA` counts both as stuck.
- `ETA` goes by whole seconds. A view counts for 1,800 of them, even if its frame is then edited or dropped. If all the views came in the current second, `seconds` is 0.

### Callers
- Any artist may change any show.
- A name may have several tokens. Whoever signs in with any of them is the same machine, with one run.
- A name has 1 to 64 letters, digits, underscores, hyphens and dots, and doesn't begin with a hyphen or a dot.
- A request's form is checked before its caller, so a malformed one never gets `ERR denied` after a sign-in.
- The server hangs up after `ERR unknown`, `ERR down`, a failed sign-in, a line over 1,024 bytes or ten idle minutes.
