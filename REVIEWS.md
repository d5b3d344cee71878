# Reviews

## 2027-01-07, of the program with `FAIL`
**No bug found.**

### What was tried
All of it was on the built server, over TCP.
- About 260,000 random requests, with one to four machines and restarts, against a new model of README.md's rules. Every reply agreed. It left out `ETA`'s seconds and runs of slow machines.
- 30 machines at once on 6,000 frames, with edits, levels, 62 broken frames and 20 kills of the server. No acknowledged view was handed out again, no frame was ready without its revision's views, and just the broken frames were set aside.
- In real time: two minutes of silence, a freeze of 150 s, silence after a restart, and `FAIL` and `DONE` on each side of a run's ten minutes.
- Strangers, 300 wrong tokens, 2,000 connections, lines cut short, odd bytes, and the largest numbers and names.
- A `FAIL` that couldn't be saved and was then repeated, a second server on the same folder, damaged files, and data saved by the version from before failures and levels.
- `PRIORITY` on a million frames: repeated, killed, stopped, and on a busy host.

### For the owner to decide
Each of these follows the rules as they're written, but could hurt a user. The worst is first.

1. **Should a shot that's broken throughout be set aside whole?** Each frame has to be failed by three machines, and each of them then waits five seconds. After `SHOW a 3000 1`, `SHOT a s 0 2999 bad 1`, `SHOW b 100 1` and `SHOT b s 0 99 good 1`, four machines sent `FAIL` for every frame of `bad`, and named their loaded scene in each `NEXT`. Show b was only finished after 9,000 `WAIT 5`s, when all of a was set aside. The waits were counted and not slept, and come to over three hours for each machine. At that rate, a shot of 10,000 frames takes a night. `PRIORITY a 0` ends it, if someone is awake.
2. **Should a repeated `RECALL` be safe?** README.md says that a request with no reply is safe to send again, and warns only of `NEXT`. But after `RECALL m1` and m1's `NEXT`, a second `RECALL m1` took the new run too. `FAILED` then gave `0 s m1,m1`, so m1 could no longer be given that frame. Two artists who each recall a stuck machine do the same.
3. **Should `WAIT 5` be enforced?** Three machines that ignored it, and sent `FAIL` for everything, set aside all of a 2,000-frame show in six seconds. `RETRY` brings the frames back.
4. **Should a farm of one or two machines set frames aside?** After m1 and m2 had each failed a show's only frame, both got `WAIT 5`. But `FRAME` gave `waiting`, and `ETA` gave `OK 1 0 1 unknown`, with nothing stuck. Only `FAILED` shows the trouble.
5. **Should `ETA` say `unknown` until it has measured some time?** One machine confirmed a frame's 32 views together, as the first of a 50,000-frame show. `ETA` then gave `OK 49999 0 1599968 0`, which is 0 seconds for 1.6 million views.
6. **Is one failure right for a `FAIL` of a frame that its machine has failed once?** The ticket says two. After `NEXT` three times and `FAIL 2 0`, `FAILED` gave `0 s m1,m1`. This is the open question in NOTES.md. It did no harm, and the frame was kept from m1.
7. **Is it all right that the largest `PRIORITY` holds up every machine?** It took 10 to 14 s here, and 34 s on a busy host, against README.md's 7 to 11 s. A `BEAT` waited for it. A machine that times out then and repeats its `NEXT` may get a failure.
8. **Should the server refuse a log that has been cut short?** With `state.1` cut in half, as by a bad copy, it started with 105 of 300 frames ready, even with `DATA_THERE=1`. Its log said only that 49 bytes had been removed. This is the storage library's way. A changed byte, or an empty or missing log, was refused.

The owner has already settled two more, which are as NOTES.md says: a hung renderer that still sends `BEAT` keeps its frame, and a dropped shot may come back at the same revision.

### What's called proved
These five slips were made together in a scratch copy, and `stet prove` still proved all 174 claims. So README.md now says that each of these jobs is only tested.
- A frame of revision 100 or later never counts as waiting, and so is never handed out. The claims share that test with the code.
- `FRAME` says `ready` of a frame that lacks one view.
- A `DONE` that doesn't count gets `OK` in place of `STALE`.
- `SHOT` saves another revision than the one that it was given.
- `NEXT` ignores the loaded scene in all but the first turn.

## 2027-01-07, again, where that review didn't look
**One bug found.** It takes a backlog of about a minute and a half, so it should be rare.

### The bug: a machine that calls on time is given up as silent, if its call waits behind other changes
**Input.** It happened in all three tries. Two had 12 and 24 connections, and this is the third.
1. An artist sends `SHOW a 1000000 1`, and fills it with 20 shots, from `SHOT a s0 0 49999 x 1` on.
2. At second 0, m1's `NEXT` gets `RUN 1 a s0 x 1 0:0`, and m2's gets `RUN 2 a s10 x 1 524288:0`.
3. From second 15, the artist sends `PRIORITY a 0` and `PRIORITY a 9` in turn, six of each, with README.md's `ask`. That sends one a second, each on a new connection, and each takes about ten seconds to carry out.
4. At second 30, m1 sends `BEAT 1` and m2 sends `DONE 2 524288 0`. Both stay connected, and wait for their replies.

**The right answer,** however late, is `RUN 1 a s0 x 1 0:0` for m1 and `OK 0` for m2, with frame 524288 ready and `FAILED a` giving `OK 0`. Each was silent for just 30 seconds. README.md says that a run is lost after two minutes of silence, that other changes only wait for a `PRIORITY`, and that nothing but a `NEXT`, a `RECALL`, silence or a `FAIL` counts as a failure.

**What the program did.** At second 135, both got `ERR gone`, and the log said of each that it "went silent, so its run has ended". m2's finished view was refused, and `FRAME a 524288` gave `OK s10 1 waiting 0`. `FAILED a` listed `0 s0 m1` and `524288 s10 m2`, even after a restart. In each try, every machine that had a run lost it and got a failure, including those that timed out and sent their `BEAT` again.

It didn't happen when 16 such `PRIORITY`s came on one connection, or when the disk stalled for 130 s.

### What else was tried
All of it was on the built server, over TCP, and was right except as listed below.
- Six machines for 34 minutes of real time, at 0.4 to 170 s a view, one of which slowed down 30-fold during a run. That covered the size of each run, 291 `ETA`s against the clock, and both sides of `ETA`'s 30 minutes.
- A million frames rendered to the end by 48 machines, with a kill halfway. There, with 500,000 stretches, 200 callers asked for `STRETCHES` at once.
- 1,000 machines that asked at once, on 10,000 shots. No frame went to two, and the slowest round of runs took 18 s.
- Memory limits from 50 MB to 1 GB, and a data folder that was removed, replaced or reached through a link.
- Odd tokens and lists of machines, CRLF, a caller that closes its sending side, and README.md's example.

### For the owner to decide
The worst is first.

1. **What should a machine do after `LEAVE`?** README.md says to send it for a fault such as a full disk, but not to stay away. After `SHOW a 1000 1` and `SHOT a s 0 999 x 1`, m1 sent `NEXT`, took two seconds to fail, sent `LEAVE` and asked again at once. It did that 45 times, and kept frame 0 from three healthy machines, which rendered the other 999 and then waited. After 90 s, `PREVIEW` gave `OK none`, `FAILED` listed nothing, and `ETA` gave `OK 1 0 1 1`, which is one second to go. So one bad machine can keep a show from having any preview, and no report shows a fault.
2. **Should a `PRIORITY` that runs out of memory get a reply?** With `STET_MEMORY` at 512 MB, `PRIORITY a 9` on a million frames ran for ten seconds, and then its connection was reset with no reply. Nothing was changed, and the server carried on. README.md does say that it takes 660 MB, but also that a request with no reply may be sent again, and this one has no more room the next time.
3. **Is it all right that a change is acknowledged just after the data folder is replaced?** With a copy moved into the running server's place, `SHOW b 1 1` got `OK`, and b was gone after a restart. Twelve seconds later, changes got `ERR down`. This is the storage library's way, so stop the server before restoring a backup.
