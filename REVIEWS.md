# Reviews

## 2027-01-07, of 2609975, after `FORGET`
One bug was found. It takes short memory and a slow log together. No wrong answer or panic was seen, and no kill or stop lost a confirmed change.

### Bug: hosts can keep an administrator from revoking, by filling the log
**Input.** Start the built server with `STET_MEMORY=512M` and `--admin-listen`, and with enough file descriptors for 10,000 connections. Its standard error is a pipe whose reader never stops, and takes 100 KB a second.
1. On the second address, sign in and send `APPROVE bad`, `APPROVE x` and `REVOKE x`. Each gets `OK`.
2. On the first address, with no token, open 2,000 connections a second for a minute, and keep the newest 10,000. Each sends `ASK ` and then `a ` 30,000 times, with no newline.
3. From 10 s in, send `REVOKE bad` on the console, again and again.

**The right answer** is `OK`, by rule 9 of NOTES.md: "Hosts on the first address can't keep an administrator from revoking a patch on the second." README.md allows `try_later` when the log's reader is behind. But this reader keeps up with the administrators' lines, and it's strangers on the first address who put it behind.

**What it did.** All nine tries, over 50 s, got `ERR try_later` after 5 s each. `SHOW bad` then got `OK approved`. By then the reader had been given 62,000 copies of `listener: memory is short, so sessions whose requests have stopped arriving are failing with :full`.

A single burst of 10,000 such connections cost one refused `REVOKE` with that reader. With a reader at a serial console's 11.5 KB a second, it kept `REVOKE` refused for nearly a minute, in both of two runs. With the log in a file, a like burst delayed no revocation by more than 0.1 s.

### For the owner to decide
The ticket, README.md or NOTES.md allows each of these, but each could hurt. The first three begin with `APPROVE a`, `APPROVE b` and `SUPERSEDE b a`.
1. **One `FORGET` can send the fleet back a version.** After `FORGET b`, `ASK b` gets `INSTALL a newest`. NOTES.md asks about that for a chain's newest patch, but it also happens when `b` looks replaced. After `TRIAL c canary b` and `FORGET b`, every host outside `canary` is offered `a`. If `c` replaces `b` and is revoked, `FORGET b` turns the answer to `ASK b` from `OK 0` into `INSTALL a fallback c`. Should `FORGET` be refused when it would let out an older patch?
2. **A late `APPROVE` brings back a forgotten bad patch.** After `REVOKE a`, `FORGET a` and `APPROVE a`, `ASK b` gets `INSTALL a newest`. Both the revocation and the record are gone, so a script that sends an old list of approvals again would undo them.
3. **Forgetting the oldest patch of a fork splits its chain.** After `APPROVE c` and `SUPERSEDE c a`, `ASK` gets just `c`. After `FORGET a`, it gets `b` and `c` in one answer.
4. **A `FORGET` can use up the room for records.** When 316 patches replace `m` and it replaces 316, `FORGET m` turns 632 records into 99,856, and only 144 more can be made. With 317 of each, it gets `too_many_records`, which the ticket doesn't list.
5. **An old revocation can still release an untried patch.** On the build from before `FORGET`, send `APPROVE a`, `TRIAL b g a` and `REVOKE b`. After the upgrade, `ENDTRIAL b` and `REINSTATE b` offer `b` to every host. `SHOW` doesn't say which rule a revoked patch will be reinstated by.
6. **A damaged end of the saved changes undoes a confirmed revocation.** With the last bytes cut off or changed after a kill, the server started, said so in its log, and offered the revoked patch. It refused to start when the damage was a changed byte further in, an empty or missing file, or in a snapshot.

### What was tried
All of it was on the built server, over TCP.
- 238 random runs of up to 600 changes, against a model written for this review. `ASK`, `ASKAS`, `SHOW` and `TRIALS` were compared after each change, with kills and stops between. Half began on the build from before `FORGET`, and could be upgraded after a stop or a kill.
- Four consoles that superseded, approved and forgot 100,000 times while three hosts asked, through 60 kills and stops. No confirmed change was lost, and each `FORGET` had its author in the log.
- Strangers, odd spacing and bytes, names that look like requests, cut-off lines, and the longest `ASK` and `ASKAS`.
- 50,000 patches, and a chain of 49,000 under 1,000 trials, with nearly 100,000 records. There a `FORGET` took 12 ms, and a start after a kill 4.5 s.
- Up to 15,000 hosts that sent long lists, stalled or didn't read, with memory limits from 64 MB up and the log in a file. Every change on the second address got `OK`, the slowest in 6.4 s. With no second address, a console waited up to a minute or got `try_later`.
- A data folder that was reached by a link, replaced while in use, or opened by a second server, and a log that couldn't be written.

Throttled sign-in wasn't tried, since it applies only to public addresses. Nor was a power failure.

## 2027-01-07, of 04c68ba, where the review above didn't look
Three bugs were found, and each leaves the fleet without answers. The first needs no special setting, and the other two need a small memory limit. No wrong answer was seen, and no confirmed change was lost. The log was in a file for all three.

### Bug 1: hosts that time out and ask again can stop all answers
**Input.** Start the built server with `--admin-listen`, no memory limit and 20,000 file descriptors.
1. Approve 5,000 packages of ten versions each, with each version superseding the one before. In 100 of them leave out the last version, and then put it on trial in `canary` for 50 of those.
2. Have 14,000 hosts connect at once, and send `ASKAS canary`. A host hangs up if no reply has begun in 10 s. After that or a `try_later`, it waits a random 0 to 20 s and asks again. It stops once it has an answer.

**The right answer** is that every host is answered in a minute or so. SPEC.md has hosts ask at boot, and these time out and retry as ordinary clients do. When the same hosts never hung up, all were answered in 42 s.

**What it did.** It answered 2,426 hosts in the first 20 s, and none in the next 110 s, when the run ended. With waits of 0 to 10 s, it answered 2,648 and then none.

A catalog with more records takes fewer hosts. In one of 49,000 patches, each replaced two picked at random from the 3,000 before it, and one trial replaced the last. There 5,000 patient hosts were answered in 29 s. With the 10 s timeout and waits of 0 to 10 s, about 1,500 were answered and then none, in all three runs, with or without `--admin-listen`. In two of them no host got `try_later`, so this isn't the server holding callers off. On the first catalog, 10,000 hosts did all get answers.

### Bug 2: hosts can crash the server while an administrator makes changes
**Input.** Start the built server with `STET_MEMORY=128M` and `--admin-listen`.
1. On the second address, approve 49,000 patches with names of 128 bytes.
2. On the first address, with no token, open 100 connections. Each sends `ASK ` and then `a ` 250,000 times, with no newline, and stays open.
3. On the console, `FORGET` the patches one at a time, from the first.

**The right answer** is that the server keeps running. NOTES.md lets it reset a host's connection or refuse a change that adds data when memory is short. But it says that a `FORGET` goes ahead, and by rule 9 hosts can't keep an administrator from revoking. With no hosts, or with 70, every `FORGET` got `OK` for the 25 s of the run.

**What it did.** After about 6,000 `FORGET`s and 8 s, it logged `stopped: the long-running work that it started was stopped` and exited with status 101, in five runs of five. A restart had every confirmed change.

Hosts like these also crashed it at 64M with the first catalog of bug 1. At 42M and 44M it crashed with no hosts at all, at about the 27,180th approval of step 1. It didn't crash in any run at 160M or more.

### Bug 3: a few `ASK`s can leave the server running but answering nobody
**Input.** Approve 49,000 patches with names of 128 bytes, and stop the server. Start it with `STET_MEMORY=32M` and `--admin-listen`, and sign in on the second address, where a `REVOKE` gets `OK`. Have 100 hosts each send `ASK` on the first address, and hang up 3 s later. Then send `REVOKE` again.

**The right answer** is `OK`, by rule 9. The hosts may be reset, but they've gone by then.

**What it did.** In three runs of three, the console's connection was reset, and a new one got no reply to `AUTH` in 10 s. That was still so three minutes later. The process stayed up, and only a restart helped. At 24M, after approvals until the first `try_later`, a single `ASK` did the same. It didn't happen in any run at 48M or more.

### For the owner to decide
README.md or NOTES.md allows each of these, or says nothing, but each could hurt.
1. **A mistyped older name in `SUPERSEDE` gets `OK`.** After approving `ssl-1` and `ssl-2`, `SUPERSEDE ssl-2 sll-1` makes a new patch, and `ASK ssl-2` gets `INSTALL ssl-1 newest`. `TRIAL` refuses an unknown older name. Should `SUPERSEDE` too?
2. **A host can be sent from a new patch to an earlier one.** With all three approved, `SUPERSEDE v2 v1` and `SUPERSEDE v3 v1`, `ASK v3` gets `INSTALL v2 newest`. And after `APPROVE a` and `TRIAL b canary a`, a host that has `b` is offered `a` if it sends `ASK`, or misspells its group.
3. **A wrong `--data`, or another working directory, tells every host `OK 0`.** The server starts empty, with just a warning in its log. `DATA_THERE=1` makes it refuse, but README.md doesn't mention that.
4. **README.md doesn't say how much memory the server needs.** With 50,000 names of 128 bytes and a limit of 36M to 56M, every approval got `OK`, but even a lone `ASK` was reset. NOTES.md tells such a host to ask again.

### What was tried
All of it was on the built server, over TCP. Apart from the above, nothing was wrong.
- 202 runs with a failed write, sync or truncation, or a kill at one, from the start to the last snapshot. Every `OK` was kept, and no `try_later` was.
- Upgrades and downgrades among this build and three earlier ones, back to the first ticket's, after a stop and after a kill. Each kept the data or refused to start. So did a handover by `STET_TAKE_OVER` during changes.
- 24 odd values of `ADMIN_TOKENS`, names that look like secrets, and a log that was closed, or was a socket, a terminal or a pipe that nobody read.
- Floods of wrong tokens, junk, HTTP, resets and 100,000 short names, and floods with as few as 100 file descriptors. Every revocation on the second address got `OK`, the slowest in 7 s or less.
- 12 MB of requests before a reply was read. Loading the ticket's 5,000 packages took 15 s, and forgetting 40,000 of their patches 35 s.

Throttled sign-in and a power failure still haven't been tried, and the bug in the review above wasn't tried again.
