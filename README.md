# Dome Frame Render Queue

This is a server that shares out a planetarium team's overnight rendering. Artists tell it what to render, and render machines call it over TCP to ask for work. It hands out widely spaced frames first, so the team can watch a rough version of the whole show long before every frame is done. It doesn't render or store any pictures itself.

- A **show** is a film for the dome, made of numbered frames.
- A **view** is one projector's picture of a frame. A frame is **ready** once all of its views are rendered.
- A **shot** is a range of a show's frames that are rendered from one **scene**, which is what a machine has to load.
- A **revision** is the artist's version number for a scene. An **edit** moves part of a shot to a newer revision, and only that part is rendered again.
- A **run** is a batch of frames that one machine has been given. The machine **confirms** each view as it finishes it.
- A **preview** is the show played with only every 2nd, 4th or 8th frame, and so on. That number is its **spacing**, so a spacing of 1 is the finished show.

## Running it
Build the server and start it, from bash. This makes a secret token for an artist called ann and one for a machine called rack1, and keeps the queue in a temporary folder.

    stet build
    ann=$(openssl rand -hex 16) rack1=$(openssl rand -hex 16)
    DATA=$(mktemp -d) ARTISTS=ann:$ann MACHINES=rack1:$rack1 tmp/main --listen 127.0.0.1:7400 &

The first start prints three warnings, which are harmless here. Two say that the folder was empty, so a new queue was made, and one says that no backup is set up. Wait until it prints `listening on 127.0.0.1:7400`.

This helper opens a connection, sends each argument as a line, and prints the replies. The first line signs in, so the first reply is always `OK`.

    ask() { exec 3<> /dev/tcp/127.0.0.1/7400; printf '%s\n' "$@" >&3; timeout 1 cat <&3; }

Ann adds a show called orion, with three frames of two views each. Its one shot, intro, has frames 0 to 2, and uses revision 1 of the scene nebula.

    $ ask "ARTIST $ann" 'SHOW orion 3 2' 'SHOT orion intro 0 2 nebula 1'
    OK
    OK
    OK

The machine asks for work, and gets run 1, which is views 0 and 1 of frame 0. It confirms each, and is told how many of the run's frames are left. The preview is then `OK 4`, since every 4th frame is ready, which in so short a show is just frame 0.

    $ ask "MACHINE $rack1" NEXT 'DONE 1 0 0' 'DONE 1 0 1' 'PREVIEW orion'
    OK
    RUN 1 orion intro nebula 1 0:0,1
    OK 1
    OK 0
    OK 4

It gets frame 2 next, and frame 1 last. The preview is then `OK 1`, so the show is finished.

    $ ask "MACHINE $rack1" NEXT 'DONE 2 2 0' 'DONE 2 2 1' NEXT 'DONE 3 1 0' 'DONE 3 1 1' 'PREVIEW orion'
    OK
    RUN 2 orion intro nebula 1 2:0,1
    OK 1
    OK 0
    RUN 3 orion intro nebula 1 1:0,1
    OK 1
    OK 0
    OK 1

Ann now changes the scene, and moves frames 1 to 1 to revision 2. That requeues one frame, so the preview falls back to every 2nd frame.

    $ ask "ARTIST $ann" 'EDIT orion intro 1 1 2' 'PREVIEW orion'
    OK
    OK 1
    OK 2

The machine renders just that frame again, and the show is finished once more. With nothing left to do, it's told to ask again in five seconds.

    $ ask "MACHINE $rack1" NEXT 'DONE 4 1 0' 'DONE 4 1 1' 'PREVIEW orion' NEXT
    OK
    RUN 4 orion intro nebula 2 1:0,1
    OK 1
    OK 0
    OK 1
    WAIT 5

Stop the server with `kill $!`. For real use, give it these settings. There's no encryption, so keep it on the studio's network.

| Setting | What it's for |
|-|-|
| `ARTISTS`, `MACHINES` | Each is a comma-separated list of `name:token` pairs. Every machine needs a name of its own. |
| `DATA` | The queue is saved in this folder, or else in `data`. |
| `DATA_THERE=1` | Set this after the first start, so that the server won't begin with an empty queue if the folder is missing. |
| `BACKUP_SENT` | This is the folder where a backup from `stet deploy backup` leaves its receipt. Set it to `none` to do without backups, and without the warning at each start. |

## The protocol
A request is one line of words, and a connection's first is `ARTIST token` or `MACHINE token`. Frames and views count from 0, revisions count from 1, and `first last` includes both ends. A change is on disk before it's acknowledged. Levels and failures are explained in the next section.

| An artist sends | To | Reply |
|-|-|-|
| `SHOW show length views` | add a show | `OK` |
| `SHOT show shot first last scene revision` | queue a free range of the show | `OK` |
| `EDIT show shot first last revision` | requeue that range at a newer revision | `OK frames-requeued` |
| `DROP show shot`, `DROP show` | remove a shot, or a show that has none | `OK` |
| `RECALL machine id` | take that run back from a machine that's stuck | `OK`, or `ERR gone` if it isn't the machine's current run |
| `RECALL machine` | take back whichever run it has. **This isn't safe to repeat** | `OK` |
| `RETRY show shot` | clear the failures of a shot's frames | `OK frames-that-had-any` |
| `PRIORITY show level [first last]` | give that part, or the whole show, a level from 0 (paused) to 9 (first) | `OK`, or `ERR full` if that would leave the show more than 1,000 ranges in `PRIORITIES` |

| A machine sends | To | Reply |
|-|-|-|
| `NEXT [loaded-scene]` | end its run and get another | `RUN id show shot scene revision frame:view,view …`, or `WAIT seconds` |
| `DONE id frame view` | confirm a view | `OK frames-left`, or `STALE frames-left` if the frame was taken from the run |
| `FAIL id frame` | say that one frame can't be rendered, and carry on with the rest | `OK frames-left`, or `WAIT 5` if none is left. `STALE frames-left` if the frame is ready or was already taken from the run, and then it gets no failure |
| `BEAT id` | keep its run, and see what's left of it | `RUN …` |
| `LEAVE` | give back what's left | `OK` |

| Either may send | For | Reply |
|-|-|-|
| `PREVIEW show [first last]` | the finest complete preview whose spacing is a power of two | `OK spacing`, if every frame whose number is a multiple of that is ready, or `OK none` |
| `STRETCHES show shortest [first last]` | the unbroken stretches of at least that many ready frames | a list of `first last`. It stops at 1,000, so then ask for the part after them |
| `FAILED show [first last]` | the frames that have a failure, in order | a list of `frame shot machine,machine`, with a name for each failure, oldest first. It stops at 1,000 too |
| `PRIORITIES show` | the longest unbroken ranges of one level other than 5, in order | a list of `first last level` |
| `ETA show [first last]` | when that part will be finished | `OK live stuck work seconds`, as explained below |
| `FRAME show frame` | one frame's state | `OK shot revision` and `ready`, or `waiting`, `paused`, `rendering` or `aside` and the missing views |
| `SHOWS` | every show | a list of `show length views` |
| `SHOTS show` | a show's shots | a list of `shot first last scene frames-ready` |
| `RUNS` | the runs that are out | a list of `machine id show shot frames-left` |

A list is `OK n` and then n lines. A refusal is `ERR word`, and changes nothing. src/rejection.stet explains each word but `down`, which means that the server is full of connections or couldn't save.

After `ERR down` or no reply, the request may or may not have taken effect. It's safe to send again, with two exceptions. If a `NEXT` did start a run, repeating it ends that run, and counts as a failure. A `RECALL` with no id may take the machine's next run as well, with another failure, so give it the id that `RUNS` shows.

### Advice for an artist
- Use a new revision when you submit a dropped shot again, or a late machine's picture could overwrite a new one.
- A frame that no shot has is never ready. If a show has such gaps, ask for the preview of a part.
- In the morning, ask `FAILED` what went wrong. `EDIT` a scene that you've mended, or `RETRY` the shot if the machines were at fault.

### Advice for a machine
- Render the frames in order, confirm each view as soon as its picture is stored, and send `BEAT` every 30 seconds or so.
- Send `NEXT` when no frames are left, after `ERR gone`, or when a `WAIT` is over.
- Put the revision in each picture's path, so that a late machine can't overwrite a newer one.
- Send `FAIL` for a fault in the frame, such as a missing texture. Send `LEAVE` for a fault of your own, such as a full disk, since that gives back the whole run and blames no frame.

## How work is shared out
This is the outline, and NOTES.md has the finer rules.

**Order.** A machine's next frames are chosen by these tests, in turn:
1. The highest *level* goes first, in any show. Every frame number starts at level 5. A frame at level 0 is *paused*, and goes to nobody.
2. A shot that this machine has *put off*, because it keeps failing there, goes after the others.
3. Wider spacing goes first: every 8th frame, say, then the rest of every 4th, then of every 2nd, and last the odd ones. So each show gets a rough preview before any gets a fine one.
4. The machine gets the scene that it has loaded, or else the one that the fewest machines are on. An idle machine *reserves* its loaded scene, so new work there waits up to ten seconds for it.

**Size.** A machine that's new to a scene gets one frame. After that it gets five minutes' work at the speed of its last run, up to 256 frames. A run that's still going after ten minutes keeps only its first unfinished frame.

**Silence.** After two minutes of silence, a machine loses its run, and its unconfirmed views are requeued. Hanging up doesn't lose a run. Time that the server spent down or frozen isn't silence, and nor is waiting for it to accept a command.

**Rest.** After a `LEAVE` that gives back an unfinished frame, that machine *rests*, and gets no work for 60 seconds. So one sick machine can't keep a frame from the healthy ones.

**Failures.** When a `NEXT`, a `RECALL` or silence ends a run, its first unfinished frame gets a *failure* under the machine's name. A `FAIL` usually gives its frame two. A machine isn't given a frame on which it has two failures, and a frame with five in all is *set aside*, and goes to nobody. A frame's failures are cleared by a newly confirmed view, an `EDIT` that requeues it, or a `RETRY`.

The server also keeps a *tally* of each machine's failures in each shot. At ten or more, the machine puts off that shot until 30 minutes after its latest failure there. Newly confirming a view there clears its tally.

## The time to finish
A frame is *live* if a shot has it, it's neither ready nor set aside, and its level isn't 0. In the reply to `ETA`:
- `live` counts the part's live frames, and `stuck` its other frames that aren't ready.
- `work` is the missing views of every live frame, in any show, whose turn is no later than that of the part's last live frame. Turns go by level and then spacing, and frames that are equal in both count. It's 0 if `live` is.
- `seconds` is work × t / n, rounded up, where all the machines have newly confirmed n views in the last 30 minutes, the oldest of them t seconds ago. It's 0 if `work` is, and otherwise `unknown` if n is under 10. A restart forgets those views.

The estimate misleads in these cases:
- Some frames are stuck. They're left out, so even at 0 seconds the part may not be ready to play.
- The views to come are slower or quicker than the recent ones, since every view counts the same.
- Machines have lately joined, left or been idle. If they've all stopped, it only grows, until it's `unknown`.
- The few views so far came in a burst, as after a restart. It's then too low, and may be 0.
- Little work is left. It supposes that all the machines share it, but each frame goes to one, which may first have a run to finish and a scene to load.
- Other shows have frames of the same turn as the part's last. They all count, though the part's may go out first.
- A live frame keeps failing. With only two machines, one that both have failed twice stays `waiting`, and is never rendered.
- Later shots, edits or levels add work ahead of the part.

## Limits
The queue holds 1,000 shows, 10,000 shots and 1,000,000 frames in all, with up to 50,000 frames in a shot and 32 views in a frame. When it's full and has no failures, it takes about 75 MB and starts in a second or two.

| Request | How long it takes |
|-|-|
| `SHOT`, `EDIT`, `DROP` or `RETRY` of the largest shot | 0.2 to 0.5 s |
| `NEXT` | Paused or failed frames don't slow it, but it looks at each machine or pair of machines that a waiting frame is kept from. That's about 7 ms for a thousand pairs, and up to seven times as long for a machine that puts off every shot of the level. |
| `FAIL` in the longest run | about a millisecond |
| `ETA` of a million live frames | about 0.2 s, and it holds up nobody |
| `PRIORITY` that changes 50,000 frames | about 0.4 s |
| `PRIORITY` that changes a million frames | 7 to 11 s, and it brings the server to about 660 MB. If every frame has four failures under the longest names, that's up to 28 s and 2.3 GB. |

- **A large `PRIORITY` holds up other changes,** including `NEXT` and `DONE`, and several add up. Reports are still answered. A machine keeps its run however long it waits, so have it wait for its reply, since a repeated `NEXT` can count as a failure. Or change a very long show in parts.
- **A shot that's only partly broken may still slow the others,** since each newly confirmed view clears that machine's tally.
- **Several sick machines may still delay a frame.** The rest after `LEAVE` stops one, but several that are slow to fail can pass the frame among themselves.
- **A `WAIT` isn't enforced,** except during a rest. Machines that ignore it and `FAIL` everything can set aside a whole show in seconds. `RETRY` brings the frames back.
- **A change that runs out of memory gets no reply.** Its connection is reset, nothing is changed, and the server carries on. Sending it again won't help, so give the server more memory or make the change in parts.
- **A saved log that has been cut short isn't refused,** as after a bad copy, even with `DATA_THERE=1`. The server starts with the changes that are left, and logs only how many bytes it removed.
- **Stop the server before restoring a backup.** If its data folder is replaced while it runs, it may go on acknowledging changes for some seconds, and those are gone after a restart.

## What's proved
`stet prove` proves these for every input. The numbers are those of the rules in NOTES.md. The proofs trust the storage library, and say nothing of a request that panics, which saves nothing. They also rely on the jobs in the next section, such as reading a request and writing its reply.

- **Views (1, 2).** A frame is ready exactly when it lacks no view, and each revision starts with none. A view is only confirmed by a `DONE` from the machine that has the frame, and only lost to an `EDIT` of that frame or a `DROP` of its shot. Such a `DONE` counts, unless its run is ten minutes old and has an earlier frame unfinished.
- **Shots and edits (3).** An accepted `SHOT` is saved as it was given, and a show's shots never overlap. An `EDIT` is accepted exactly when its shot has all of the range and no frame there is newer. It starts the older frames there again, and touches no other frame.
- **No frame is forgotten (4).** Each is ready, waiting, paused, set aside, or out with exactly one machine. `NEXT` gives a frame if there's one that the machine may be given, unless it's giving up a run or resting, or one of those frames is reserved.
- **Order (5).** A machine only gets a waiting frame on which it has fewer than two failures, and never while another such frame should go first by level, putting off or spacing. Tallies change only as this page and NOTES.md say.
- **Reports (6).** The `PREVIEW` is complete, and no finer one is. `STRETCHES`, `PRIORITIES`, `FAILED` and `SHOTS` list just what they should, and `FRAME` finds the right frame.
- **Callers (7).** Nothing runs before a sign-in, only an artist runs an artist's command, and a machine acts only under its own name. No machine changes a show, a level, a shot, a revision, or another machine's run or frames.
- **Failures (8, 11).** Frames gain and lose failures only as this page and NOTES.md say, and two machines alone never set a frame aside. A `FAIL` is accepted exactly when it names the machine's own run and a frame that the run was given, and no other frame gets a failure.
- **Ending a run (9, 12).** Silence, `LEAVE` and `RECALL` take back just that run's unfinished frames, and a `RECALL` that names another run is refused. Silence never ends a run within two minutes of the time noted for its machine's last accepted command, or at a check that finds a call noted as waiting for five seconds or more.
- **Rest.** Of a machine's calls, just a `LEAVE` that gives back an unfinished frame starts or changes its rest. A resting machine gets no frame, and reserves no scene.
- **Levels (4, 10).** An accepted `PRIORITY` sets the levels of its part, and changes nothing else. A paused frame waits again once its level is raised.
- **Three calculations, given their inputs.** The choice among some shots is the loaded scene if it's there, and never another that's reserved. A run's limit is the most frames that fit in five minutes, from 1 to 256. `ETA`'s `seconds` follows from the work, n and t.

## What's only tested
- **Requests and replies.** This covers checking a token, reading a request, accepting a valid `SHOW`, `SHOT`, `DROP` or `PRIORITY`, and saving a `SHOW` as it was given. It also covers wording each reply, including what a `RUN` lists, and the choice of `OK`, `STALE` or `WAIT` and its number.
- **Reports.** This covers `SHOWS`, `RUNS`, what `FRAME` says of its frame (even `ready`), that `FAILED` lists frames in order and once each, and all the counting for `ETA`.
- **Scenes.** This covers noting which machines are idle, and that `NEXT` offers the right shots, passes on the loaded scene and follows the choice. It also covers that only frames whose turn has come are waited for, and that machines never go on waiting for each other.
- **Runs.** This covers reading the clock, measuring a machine's speed, keeping a run to its limit and to one level, and taking back its later frames after ten minutes.
- **Silence.** This covers noting each call and its reply, that the two minutes start from the reply, that no outage or wait for an accepted command counts, and that a silent machine does lose its run.
- **Progress.** The frames that can be rendered all are in the end, despite broken frames, a broken shot or a sick machine.
- **Restarts.** What's acknowledged survives crashes and disk faults, and rests and tallies are forgotten. The data that's read at startup isn't checked for consistency, which most of the proofs assume.
- **Secrets.** No token turns up in a refusal, the log or the saved data.

`stet test` runs examples, compares the queue with a plain model, and simulates races, backlogs, crashes and disk faults. With `--scripts` it also runs the built server with 20 machines and at its limits. slow/backlog.py takes minutes and is run by hand.

The server also checks each change as it's made. It saves none that would lose a confirmed view within a revision, lower a revision or start one with a view, remove a frame but not its shot, leave an unfinished frame with a run that has ended or doesn't list it, or give a frame to two machines.
