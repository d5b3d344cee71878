# Reviews

## 2027-01-07, of the program with `FAIL`
**No bug found.**

### What was tried
All of it was on the built server, over TCP.
- About 260,000 random requests, with one to four machines and restarts, against a new model of README.md's rules. Every reply agreed. It left out `ETA`'s seconds and runs of slow machines.
- 30 machines at once on 6,000 frames, with edits, levels, 62 broken frames and 20 kills of the server. No acknowledged view was handed out again, no frame was ready without its revision's views, and just the broken frames were set aside.
- In real time: two minutes of silence, a freeze of 150 s, silence after a restart, and `FAIL` and `DONE` on each side of a run's ten minutes.
- Strangers, 300 wrong tokens, 2,000 connections, lines cut short, odd bytes, and the largest numbers and names.
- A `FAIL` that couldn't be saved and was then repeated, a second server on the same folder, damaged files, and data saved by the version from before failures and levels.
- `PRIORITY` on a million frames: repeated, killed, stopped, and on a busy host.

### For the owner to decide
Each of these follows the rules as they're written, but could hurt a user. The worst is first.

1. **Should a shot that's broken throughout be set aside whole?** Each frame has to be failed by three machines, and each of them then waits five seconds. After `SHOW a 3000 1`, `SHOT a s 0 2999 bad 1`, `SHOW b 100 1` and `SHOT b s 0 99 good 1`, four machines sent `FAIL` for every frame of `bad`, and named their loaded scene in each `NEXT`. Show b was only finished after 9,000 `WAIT 5`s, when all of a was set aside. The waits were counted and not slept, and come to over three hours for each machine. At that rate, a shot of 10,000 frames takes a night. `PRIORITY a 0` ends it, if someone is awake.
2. **Should a repeated `RECALL` be safe?** README.md says that a request with no reply is safe to send again, and warns only of `NEXT`. But after `RECALL m1` and m1's `NEXT`, a second `RECALL m1` took the new run too. `FAILED` then gave `0 s m1,m1`, so m1 could no longer be given that frame. Two artists who each recall a stuck machine do the same.
3. **Should `WAIT 5` be enforced?** Three machines that ignored it, and sent `FAIL` for everything, set aside all of a 2,000-frame show in six seconds. `RETRY` brings the frames back.
4. **Should a farm of one or two machines set frames aside?** After m1 and m2 had each failed a show's only frame, both got `WAIT 5`. But `FRAME` gave `waiting`, and `ETA` gave `OK 1 0 1 unknown`, with nothing stuck. Only `FAILED` shows the trouble.
5. **Should `ETA` say `unknown` until it has measured some time?** One machine confirmed a frame's 32 views together, as the first of a 50,000-frame show. `ETA` then gave `OK 49999 0 1599968 0`, which is 0 seconds for 1.6 million views.
6. **Is one failure right for a `FAIL` of a frame that its machine has failed once?** The ticket says two. After `NEXT` three times and `FAIL 2 0`, `FAILED` gave `0 s m1,m1`. This is the open question in NOTES.md. It did no harm, and the frame was kept from m1.
7. **Is it all right that the largest `PRIORITY` holds up every machine?** It took 10 to 14 s here, and 34 s on a busy host, against README.md's 7 to 11 s. A `BEAT` waited for it. A machine that times out then and repeats its `NEXT` may get a failure.
8. **Should the server refuse a log that has been cut short?** With `state.1` cut in half, as by a bad copy, it started with 105 of 300 frames ready, even with `DATA_THERE=1`. Its log said only that 49 bytes had been removed. This is the storage library's way. A changed byte, or an empty or missing log, was refused.

The owner has already settled two more, which are as NOTES.md says: a hung renderer that still sends `BEAT` keeps its frame, and a dropped shot may come back at the same revision.

### What's called proved
These five slips were made together in a scratch copy, and `stet prove` still proved all 174 claims. So README.md now says that each of these jobs is only tested.
- A frame of revision 100 or later never counts as waiting, and so is never handed out. The claims share that test with the code.
- `FRAME` says `ready` of a frame that lacks one view.
- A `DONE` that doesn't count gets `OK` in place of `STALE`.
- `SHOT` saves another revision than the one that it was given.
- `NEXT` ignores the loaded scene in all but the first turn.
