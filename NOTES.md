# Notes

## Open questions
SPEC.md is a short brief, so these were decided here. The owner may want another answer.
- **Does a preview cover frames that no shot has yet?** Here it does. A show has a declared length, and a frame without a shot isn't ready, so a show with a gap has no complete preview. A report can be asked for a part of the show.
- **Whose revision is "current"?** Here each frame has its own. It's the artist's version number of the scene, given with the shot or with the latest edit that covered the frame.
- **Which comes first, spacing or a loaded scene?** Here it's spacing. A loaded scene only decides among frames of the same spacing.
- **When is a machine lost?** Here it's after two minutes of silence, and not when its connection drops. One whose renderer hangs while its heartbeats go on keeps its current frame until an artist recalls it, and may then be given that frame again. A time limit for a view would free it, but would also cut off a slow one.
- **May a machine finish its frames out of order?** Here only in a run's first ten minutes. After that, a view of any frame but the first unfinished one is `STALE`. It could count instead, if nobody else has the frame.
- **May a dropped shot come back at a revision that it has had before?** Here it may. A late machine's `DONE` is refused, but its picture can still overwrite the new one, unless the artist chose a new revision. To refuse such a shot, the queue would have to remember dropped ones.
- **Who may do what?** Here artists and machines each have a token, and any artist may change any show.

## Rules that must always hold
1. A frame is called ready only when every one of its views has been confirmed for its current revision.
2. A confirmed view is kept until its frame is edited or its shot is dropped. Losing a machine, or the server, requeues only the views that weren't confirmed.
3. An edit never touches a frame outside its range.
4. No frame is out with two machines at once, and none is forgotten: each is ready, out with one machine, waiting, or set aside and listed by `FAILED`.
5. No machine is handed a frame while a more widely spaced one waits that it may be given.
6. The reports can be trusted. The preview is complete and no finer pass's is, and a stretch has no frame that isn't ready.
7. Only an artist changes a show, and only the machine that holds a frame confirms its views.
8. A frame that keeps failing never stops the other frames, and the failures of two machines alone never set a frame aside.

## Other rules
- An edit stays within one shot. It leaves alone the frames that already have its revision, and is refused whole if any has a newer one.
- Frames outside an edit keep their old revision, and are handed out with it if they're still to be rendered. So a scene's older revisions have to stay available.
- A scene counts as loaded by its name, whatever the revision or the show.
- Ties between shots go to the one that was submitted first.
- A machine that sends `NEXT` with frames unfinished is told to wait, so that another can take them.
- A view from a machine that was given up on is refused, even if nobody else has the frame yet.
- A machine breaks its silence with a `NEXT`, `DONE`, `BEAT` or `LEAVE` that's accepted or gets `ERR down`. A report or any other refusal doesn't count.
- A restart gives each machine a fresh two minutes. A freeze of the server counts as five seconds of silence at most.
- Speeds aren't saved, so after a restart each machine's first new run is one frame. A run that was already out has ten minutes from its machine's next call.
- A name may have several tokens. Whoever signs in with any of them is the same machine, with one run.
- Repeating a `SHOW` or a `SHOT` gives `ERR exists`, and repeating a `DROP` gives `ERR missing`.
- A name has 1 to 64 letters, digits, underscores, hyphens and dots, and doesn't begin with a hyphen or a dot.
- The server hangs up after `ERR unknown`, `ERR down`, a failed sign-in, a line over 1,024 bytes or ten idle minutes.
