# Notes

## Open questions
- Should the wait for a request that's then refused, such as a `FAIL` that gets `ERR outside`, count as silence? Rule 12 could be read either way, but the ticket only excuses a request that breaks the silence. So today the machine keeps its run while it waits, and if its two minutes are up by then, it has only five or ten seconds more in which to call again.

## Rules that must always hold
1. A frame is called ready only when every one of its views has been confirmed for its current revision.
2. A confirmed view is kept until its frame is edited or its shot is dropped. Losing a machine, or the server, requeues only the views that weren't confirmed.
3. An edit never touches a frame outside its range.
4. No frame is out with two machines at once, and none is forgotten: each is ready, out with one machine, waiting, paused, or set aside and listed by `FAILED`.
5. No machine is handed a frame while one that it may be given waits at a higher level, or at the same level and more widely spaced. The one exception is that within a level, the shots that a machine puts off go after all the others, and then in that same order. No frame is forgotten for being put off.
6. The reports can be trusted. The preview is complete and no finer pass's is, and a stretch has no frame that isn't ready.
7. Only an artist changes a show, and only the machine that holds a frame confirms its views or can `FAIL` it.
8. A frame that keeps failing never stops the other frames, and the failures of two machines alone never set a frame aside.
9. A paused frame is never handed out, and never forgotten: it waits again once its level is raised.
10. Changing a level changes no view, revision, failure or run, and no level outside its part.
11. A `FAIL` loses no confirmed view, and gives a failure to no frame but the one that it names.
12. A machine never loses its run for time that it spent waiting on the server.
13. A `RECALL` that names a run touches no other run.

## Other rules
- A preview covers frames that no shot has yet. They aren't ready, so a preview that needs one isn't complete.
- Each frame has its own current revision, given with its shot or with the latest edit that covered it.
- Level comes before spacing, and spacing before a loaded scene, which only decides among frames that are equal in both.
- If the only frames whose turn has come are held for an idle machine, the caller is told to wait, even though frames of a lower level, or of a shot that it puts off, are waiting.
- A machine that's told to wait while it's passing over a shot that it puts off holds no scene, or two machines could each wait for the other. Otherwise it holds a shot that it puts off like any other.
- A frame at level 0 that's out with a machine is `rendering`, and one that's set aside is `aside`. `ETA` counts both as stuck. The first can still get a failure.
- A machine is lost after two minutes of silence, and not when its connection drops. A view has no time limit, so a machine whose renderer hangs while its heartbeats go on keeps its current frame until an artist recalls it.
- A machine may finish its frames out of order only in a run's first ten minutes. After that, a `DONE` or a `FAIL` of any frame but the first unfinished one is `STALE`.
- Time spent waiting on the server isn't silence, but it does count toward a run's ten minutes and its measured speed.
- A dropped shot may come back at a revision that it has had before.
- Artists and machines each have a token, and any artist may change any show.
- An idle machine holds a shot against a caller only if it may itself be given the first frame that this caller would get from the shot.
- A frame that every machine has failed twice stays `waiting` if there are fewer than three machines. It holds up none of them.
- An edit stays within one shot. It leaves alone the frames that already have its revision, and is refused whole if any has a newer one.
- Frames outside an edit keep their old revision, and are handed out with it if they're still to be rendered. So a scene's older revisions have to stay available.
- A scene counts as loaded by its name, whatever the revision or the show.
- Ties between shots go to the one that was submitted first.
- A machine that sends `NEXT` with frames unfinished is told to wait, so that another can take them.
- A run outlasts the `FAIL` of its last frame, as it does the `DONE`, so repeating that `FAIL` gives `STALE 0`. Its `WAIT 5` isn't enforced, and doesn't make the machine an idle one that holds a scene.
- A view from a machine that was given up on is refused, even if nobody else has the frame yet.
- A machine breaks its silence with a `NEXT`, `DONE`, `FAIL`, `BEAT` or `LEAVE` that's accepted or gets `ERR down`, and its two minutes start from the reply. A report or any other refusal doesn't count.
- A restart gives each machine a fresh two minutes, and one that stays silent for those gets a failure like any other. A freeze of the server counts as five seconds of silence at most.
- Speeds aren't saved, so after a restart each machine's first new run is one frame. A run that was already out has ten minutes from its machine's next call.
- `ETA` goes by whole seconds. A view counts for 1,800 of them, even if its frame is then edited or dropped. If all the views came in the current second, `seconds` is 0.
- A name may have several tokens. Whoever signs in with any of them is the same machine, with one run.
- Repeating a `SHOW` or a `SHOT` gives `ERR exists`, and repeating a `DROP` gives `ERR missing`.
- A name has 1 to 64 letters, digits, underscores, hyphens and dots, and doesn't begin with a hyphen or a dot.
- The server hangs up after `ERR unknown`, `ERR down`, a failed sign-in, a line over 1,024 bytes or ten idle minutes.
