# Dome Frame Render Queue

A TCP render queue for planetarium shows, where each frame needs several projector views. Artists submit shots, and render machines call in for runs of frames and confirm each view. Widely spaced frames go out first, so a rough preview of the whole show exists early. An edit requeues only its own range. Artists can put a part first or pause it, and ask when it will be ready.

## Running it

    stet build
    ann=$(openssl rand -hex 16) rack1=$(openssl rand -hex 16)
    ARTISTS=ann:$ann MACHINES=rack1:$rack1 tmp/main --listen 127.0.0.1:7400 &

`ARTISTS` and `MACHINES` are comma-separated `name:token` pairs, and each machine needs its own. The queue is saved in the folder that `DATA` names, or else in `data`. After the first start, set `DATA_THERE=1`, so that it won't begin with an empty queue if that folder is missing. There's no encryption, so keep it on the studio's network.

Once it says that it's listening, try it from bash:

    ask() { exec 3<> /dev/tcp/127.0.0.1/7400; printf '%s\n' "$@" >&3; timeout 1 cat <&3; }
    ask "ARTIST $ann" 'SHOW orion 100 2' 'SHOT orion intro 0 99 nebula 1'
    ask "MACHINE $rack1" NEXT 'DONE 1 0 0' 'DONE 1 0 1' 'NEXT nebula' 'PREVIEW orion'

The machine is told:

    OK
    RUN 1 orion intro nebula 1 0:0,1
    OK 1
    OK 0
    RUN 2 orion intro nebula 1 64:0,1
    OK 128

## The protocol
A request is one line of words, and a connection's first is `ARTIST token` or `MACHINE token`. Frames and views count from 0, and `first last` includes both ends. A revision is the artist's version number for the scene, from 1. A change is on disk before it's acknowledged.

| An artist sends | To | Reply |
|-|-|-|
| `SHOW show length views` | add a show | `OK` |
| `SHOT show shot first last scene revision` | queue a free range of the show | `OK` |
| `EDIT show shot first last revision` | requeue that range at a newer revision | `OK frames-requeued` |
| `DROP show shot`, `DROP show` | remove a shot, or a show that has none | `OK` |
| `RECALL machine id` | take that run back from a machine that's stuck | `OK`, or `ERR gone` if it isn't the machine's current run |
| `RECALL machine` | take back whichever run it has. **This isn't safe to repeat** | `OK` |
| `RETRY show shot` | clear the failures of a shot's frames | `OK frames-that-had-any` |
| `PRIORITY show level [first last]` | give that part, or the whole show, a level from 0 (paused) to 9 (first) | `OK`, or `ERR full` if that would leave the show more than 1,000 ranges in `PRIORITIES` |

| A machine sends | To | Reply |
|-|-|-|
| `NEXT [loaded-scene]` | end its run and get another | `RUN id show shot scene revision frame:view,view …`, or `WAIT seconds` |
| `DONE id frame view` | confirm a view | `OK frames-left`, or `STALE frames-left` if the frame was taken from the run |
| `FAIL id frame` | say that one frame can't be rendered, and carry on with the rest | `OK frames-left`, or `WAIT 5` if none is left. `STALE frames-left` if the frame is ready or was already taken from the run, and then it gets no failure |
| `BEAT id` | keep its run, and see what's left of it | `RUN …` |
| `LEAVE` | give back what's left | `OK` |

| Either may send | For | Reply |
|-|-|-|
| `PREVIEW show [first last]` | the finest complete preview whose spacing is a power of two | `OK spacing`, if every frame whose number is a multiple of that is ready, or `OK none` |
| `STRETCHES show shortest [first last]` | the unbroken stretches of at least that many ready frames | a list of `first last`. It stops at 1,000, so then ask for the part after them |
| `FAILED show [first last]` | the frames that have a failure, in order | a list of `frame shot machine,machine`, with a name for each failure, oldest first. It stops at 1,000 too |
| `PRIORITIES show` | the longest unbroken ranges of one level other than 5, in order | a list of `first last level` |
| `ETA show [first last]` | when that part will be finished | `OK live stuck work seconds`, as explained below |
| `FRAME show frame` | one frame's state | `OK shot revision` and `ready`, or `waiting`, `paused`, `rendering` or `aside` and the missing views |
| `SHOWS` | | a list of `show length views` |
| `SHOTS show` | | a list of `shot first last scene frames-ready` |
| `RUNS` | | a list of `machine id show shot frames-left` |

A list is `OK n` and then n lines. A refusal is `ERR word`, and changes nothing. src/rejection.stet explains each word but `down`, which means that the server is full of connections or couldn't save. After `ERR down` or no reply, the request may or may not have taken effect, and it's safe to send again, with two exceptions. If a `NEXT` did start a run, repeating it ends that run, and counts as a failure. And a `RECALL` with no id may take the machine's next run as well, with another failure, so give it the id that `RUNS` shows.

**An artist** should use a new revision when submitting a dropped shot again, or a late machine's picture could overwrite a new one. When a show has frames with no shot, ask for the preview of a part, since those frames are never ready. In the morning, ask `FAILED` what went wrong. `EDIT` a scene that you've mended, or `RETRY` the shot if the machines were at fault.

**A machine** should render its frames in order, confirm each view as soon as its picture is stored, and send `BEAT` every 30 seconds or so. It asks for the `NEXT` run when no frames are left, or on `ERR gone`. Put the revision in each picture's path, so that a late machine can't overwrite a newer one.

When it can't render a frame, it should send **`FAIL` for a fault in the frame,** such as a missing texture, and **`LEAVE` for a fault of its own,** such as a full disk. `FAIL` counts against the frame, and `LEAVE` gives back the whole run with no failure, and rests the machine for a minute. If a `FAIL` gets `WAIT 5`, wait five seconds and then send `NEXT`.

## How work is shared out
- **Levels.** Of the frames that a machine may be given, in all shows, those of the highest level go first, and the rest of this list applies as if no lower frame were waiting. A new run's frames all have one level, and runs that are already out carry on. A frame at level 0 is paused: it goes to nobody and holds up nothing. A level starts at 5, and belongs to the show's frame number, whether or not a shot has it. So it outlasts edits, dropped shots and restarts, and goes with a dropped show.
- **Order.** Within a level, frames go out in passes: …, every 8th frame, then the rest of every 4th, of every 2nd, and last the odd ones. All shows share the passes, so at one level, each gets a rough preview before any gets a fine one.
- **Putting off.** The server tallies each machine's failures in each shot, of any kind. At ten or more, that machine puts the shot off until 30 minutes after its latest failure there. For that machine alone, the shot's frames then go after all others of their level, whatever their spacing or scene. They're still given when nothing else of that level is open to it, in the usual order. A machine's tally returns to 0 when it newly confirms a view in the shot, so **a shot that's only partly broken may still slow the others.** Every machine's does on an `EDIT` that requeues any of the shot, its `RETRY` or `DROP`, or a restart.
- **Scenes.** Within a pass, a machine gets the scene that it has loaded. Failing that, it gets the one that the fewest machines are on. If an idle machine has a scene loaded, a shot of that scene waits up to ten seconds for it, so long as it may be given the frame that would go out first, and wasn't last told to wait while passing over a shot that it puts off.
- **Size.** A machine that's new to a scene gets one frame. After that it gets five minutes' work at the speed of its last run, up to 256 frames. A run that's still going after ten minutes keeps only the frame that it has reached.
- **Loss.** After two minutes of silence, a machine's unconfirmed views are requeued. Hanging up doesn't count, and nor does time that the server spent down or frozen, or that the machine spent waiting for the reply to a request that breaks its silence.
- **Rest.** For 60 seconds after a `LEAVE` that gives back an unfinished frame, that machine's `NEXT` gets `WAIT 5`, and it reserves no scene. So one sick machine can't keep a frame from the healthy ones. No other `LEAVE` starts or changes a rest, and a restart forgets it.
- **Failures.** When a `NEXT`, a `RECALL` or two minutes of silence ends a run with unfinished frames, the first of them gets a failure under the machine's name. A `FAIL` takes just its frame from the run, with the views that it has, and gives it two. It gives one if the frame has four already, or if the second would be that machine's third and fewer than three machines have failed the frame. Nothing else counts as a failure. A machine with two failures on a frame is given work as if that frame weren't waiting. A frame with five in all is set aside: it keeps its views, goes to nobody and holds up nothing. A frame's failures are cleared when one of its views is newly confirmed, when an `EDIT` requeues it, or by a `RETRY`. They survive a restart, and go with a dropped shot.

## The time to finish
A frame is *live* if a shot has it, it's neither ready nor set aside, and its level isn't 0. In the reply to `ETA`:
- `live` counts the part's live frames, and `stuck` its other frames that aren't ready.
- `work` is the missing views of every live frame, in any show, whose turn is no later than that of the part's last live frame. Turns go by level and then spacing, and frames that are equal in both count. It's 0 if `live` is.
- `seconds` is work × t / n, rounded up, where all the machines have newly confirmed n views in the last 30 minutes, the oldest of them t seconds ago. It's 0 if `work` is, and otherwise `unknown` if n is under 10. A restart forgets those views.

**The estimate misleads** in these cases:
- `stuck` isn't 0. Those frames are left out, so even at 0 seconds the part may not be ready to play.
- The views to come are slower or quicker than the recent ones, as when another scene has just been put first. Every view counts the same.
- Machines have lately joined or left, or the farm was idle for some of the time since the oldest view. If they've all stopped, it only grows, until it's `unknown`.
- The few views so far came in a burst, as after a restart or a quiet spell. It's then too low, and may be 0.
- Little work is left. It supposes that all the machines share it, but each frame is rendered by one, which may first have a run of a lower level to finish and a scene to load.
- Other shows have frames of the same turn as the part's last. They all count, though the part's may go out first.
- A live frame keeps failing. One that each of only two machines has failed twice stays live, and is never rendered.
- Shots, edits or levels that come later add work ahead of the part.

## Limits
The queue holds 1,000 shows, 10,000 shots and 1,000,000 frames in all, with up to 50,000 frames in a shot and 32 views in a frame. Full, and with no failures, it takes about 75 MB and starts in a second or two. A largest shot's `SHOT`, `EDIT`, `DROP` and `RETRY` take 0.2 to 0.5 s. `NEXT` isn't slowed by the number of paused or failed frames, but it does look at each machine or pair of machines that a waiting frame is kept from, which takes about 7 ms for a thousand pairs. For a machine that puts off every shot of the level, it takes up to seven times as long. A `FAIL` in the longest run takes about a millisecond.

The largest `ETA`, with a million live frames, takes about 0.2 s, and holds up nobody. `PRIORITY` saves each frame whose level it changes, which takes about 0.4 s for 50,000. **The largest `PRIORITY`, of a million frames, takes 7 to 11 s,** and brings the server to about 660 MB. If every one of them has four failures under the longest names, that's up to 28 s and 2.3 GB. Reports are answered meanwhile, but other changes wait, including `NEXT` and `DONE`. Several such changes add up. A machine keeps its run however long it waits, so have it wait for its reply, since a repeated `NEXT` can count as a failure. Or change a very long show in parts.

There are also these limits:
- **A `WAIT` isn't enforced,** except during a rest. Machines that ignore it and `FAIL` everything can set aside a whole show in seconds. `RETRY` brings the frames back.
- **A change that runs out of memory gets no reply.** Its connection is reset, nothing is changed, and the server carries on. Sending it again won't help, so give the server more memory or make the change in parts.
- **A saved log that has been cut short isn't refused,** as after a bad copy, even with `DATA_THERE=1`. The server starts with the changes that are left, and logs only how many bytes it removed.
- **Stop the server before restoring a backup.** If its data folder is replaced while it runs, it may go on acknowledging changes for some seconds, and those are gone after a restart.

## What's proved
The proofs are about what a request does to the saved queue, and the facts that go into a report. They take the storage library's word for how its tables behave, and say nothing of a request that panics, which saves nothing. The numbers in the headings are those of the rules in NOTES.md.

Several rules below depend on these jobs, which are **only tested**:
- Reading a request, and writing its reply. That includes the choice of `OK`, `STALE` or `WAIT`, the count after it, and what a `RUN` lists.
- Reading the clock, and noting when a run began, which machines are idle, and when each call began and got its reply.
- That a restart forgets the rests and the tallies.

**The queue stays consistent (4).** This is true of an empty queue, and every change keeps it true. Most of the proofs below rely on it, but the data that's read at startup isn't checked for it.
- Each shot is inside its show, and shares no name or frame number with another there. It has just the frames of its range, each with the show's number of views.
- Each frame has the level that its show gives its number.
- Each frame is ready, waiting, paused, set aside, or out with exactly one machine, whose run lists it at its current revision. It's waiting exactly when it's none of the others, whatever its revision.

**Shots.** A `SHOT` that's accepted saves the shot that it was given, with every frame at the revision that it was given.

**Views (1, 2, 7).**
- A frame is ready exactly when it lacks no view. Each revision starts with none confirmed, and a revision is never lowered, short of dropping the shot.
- A view is only confirmed by a `DONE` that names it, from the machine that has the frame at its current revision. Such a `DONE` is accepted, and counts unless its run is ten minutes old and has an earlier frame unfinished. That such a run gives up its later frames is only tested.
- A confirmed view is only lost to an `EDIT` that covers its frame, or a `DROP` of its shot. That `DROP` leaves every other shot, frame and run as it was.
- Silence, `LEAVE` and `RECALL` take back just the run's unfinished frames, which keep their views.

**Losing a run (9, 12).**
- A run is never ended for silence until two minutes after its machine was last heard from. Nor is it ended by a check that finds one of its calls noted as waiting for five seconds or more. That this covers every wait, that the two minutes start again from the reply, that a silent machine does lose its run, and that the server's own outages don't count, are only tested.
- A `RECALL` is accepted exactly when the machine has a run, which has to be the one that it names, if any. It touches no other run.

**Edits (3).** An `EDIT` is accepted exactly when its shot has all of the range and no frame there is newer. It starts each older frame in the range again, and changes nothing else but the shot's tallies.

**Order (5).** A frame is *open* to a machine if it's waiting, and has fewer than two failures under that machine's name.
- A machine is only handed a frame that's open to it. It never gets one while another that's open to it has a higher level, put off or not.
- Within a level, it never gets a frame of a shot that it puts off while one of a shot that it doesn't is open to it. Apart from that, it never gets one while a more widely spaced one is open to it.
- A machine's tally for a shot grows by just the failures that it adds there. It returns to 0 just on its own newly confirmed view there, an `EDIT` that requeues a frame of the shot, or the shot's `RETRY` or `DROP`. The shot is put off exactly while the tally is ten or more and the latest failure is under 30 minutes old.
- `NEXT` gives a frame, even a put-off one, unless the machine is giving one up or resting, none is open to it, or one of those is reserved for an idle machine that has its scene and may be given it. That a reservation only counts for the frames whose turn has come, and that machines never go on waiting for each other, are only tested.
- A rest is started just by a `LEAVE` that gives back an unfinished frame, and no other call from a machine changes one. For its 60 seconds, `NEXT` gives no frame and doesn't make the machine idle with a scene.

**Levels (4, 10).**
- A frame at level 0 is never handed out. A paused frame waits again once a `PRIORITY` raises its level.
- A `PRIORITY` that's accepted gives its level to each frame number in its part, and changes nothing else: no view, revision, failure or run, and no other level. When it's accepted is only tested.
- No other request changes a level, except that a show's levels go when it's dropped.

**Failures (7, 8, 11).**
- When a `NEXT`, a `RECALL` or silence ends a run, just its first unfinished frame gets a failure, under that machine's name. No other request adds one, except a `FAIL`.
- A `FAIL` is accepted exactly when it names the machine's own run and a frame that the run was given. It loses no view and confirms none, and gives a failure only to the frame that it names, and only if that machine has it unfinished.
- That frame leaves the run, gets one or two failures as described above, and can't be given to that machine until they're cleared. No other frame changes, except that a run that's ten minutes old may first lose its later frames, with no failure. That a `FAIL` doesn't count for `ETA` or a run's size is only tested.
- A frame's failures are cleared just by a newly confirmed view, an `EDIT` that requeues it or a `RETRY` of its shot. A `RETRY` is accepted for any shot that exists, and changes nothing else but that shot's tallies.
- No frame is out with a machine that has two failures on it, or with any once it has five. The failures of two machines alone never set a frame aside.
- That the other frames all get rendered in the end is only tested.

**Reports (1, 6).** These are about the named show's own frames, and aren't refused for a part that it has.
- The `PREVIEW` is complete, and no finer pass's is.
- `STRETCHES` lists just the unbroken ranges of ready frames that are long enough, in order, or the first 1,000 of them.
- `FAILED` lists only frames that have a failure, each with its shot and its machines, and leaves none out except after a list of 1,000. That they come in order, once each, is only tested.
- `PRIORITIES` lists just the longest unbroken ranges of one level other than 5, in order.
- `SHOTS` has each shot, with its number of ready frames.
- `FRAME` finds the right frame, if a shot has it. What it then says, even `ready`, is only tested, as are `SHOWS` and `RUNS`.

Of `ETA`, only the last step is proved: given the work, n and t, `seconds` is rounded up, 0 or `unknown` as it should be. Counting the frames, the work and the recent views is only tested.

**Callers (7).** Nothing runs before a sign-in. Only an artist's connection runs an artist's command, and a machine acts only under the name that it signed in with. Nothing that a machine sends changes a show, a level, a shot, a revision, or another machine's run or frames. Checking the token is only tested.

**Scenes and speeds.**
- Given a list of shots and a loaded scene, the choice among them is that scene if it's there, and never another that's reserved for an idle machine. That `NEXT` makes the right list, passes on the machine's scene and follows the choice is only tested.
- Given a time per frame, a run's limit is the most frames that fit in five minutes, from 1 to 256. Measuring that time, and keeping a run to its limit, are only tested.

## What's checked or tested
Every change is also checked as it's made. It isn't saved if it would lose a confirmed view within a revision, lower a revision, start one with a view, remove a frame but not its shot, mark a frame with a run that doesn't list it, leave an unfinished frame with an ended run, or give a run a frame that another machine has.

The rest is only tested:
- Against examples and a plain model of two shows that draws every command: requests and replies, sizing a run and keeping it to one level, accepting a valid `SHOW`, `SHOT` or `DROP`, and that a `SHOW` saves what it was given. It runs at small and large revisions.
- Nights with broken frames, a wholly broken shot or a sick machine.
- Sign-in, lost machines, races, backlogs, crashes, freezes and disk faults, in simulation. That includes that what's acknowledged is on disk, and that no token turns up in a refusal, the log or the saved data.
- The built server, with 20 machines, with thousands of failed frames, with a million paused ones and at its limits. slow/backlog.py, which takes minutes and is run by hand, has machines wait behind the largest `PRIORITY`s.
