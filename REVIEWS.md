# Reviews

## 2027-01-07, of 2609975, after `FORGET`
One bug was found. It takes short memory and a slow log together. No wrong answer or panic was seen, and no kill or stop lost a confirmed change.

### Bug: hosts can keep an administrator from revoking, by filling the log
**Input.** Start the built server with `STET_MEMORY=512M` and `--admin-listen`, and with enough file descriptors for 10,000 connections. Its standard error is a pipe whose reader never stops, and takes 100 KB a second.
1. On the second address, sign in and send `APPROVE bad`, `APPROVE x` and `REVOKE x`. Each gets `OK`.
2. On the first address, with no token, open 2,000 connections a second for a minute, and keep the newest 10,000. Each sends `ASK ` and then `a ` 30,000 times, with no newline.
3. From 10 s in, send `REVOKE bad` on the console, again and again.

**The right answer** is `OK`, by rule 9 of NOTES.md: "Hosts on the first address can't keep an administrator from revoking a patch on the second." README.md allows `try_later` when the log's reader is behind. But this reader keeps up with the administrators' lines, and it's strangers on the first address who put it behind.

**What it did.** All nine tries, over 50 s, got `ERR try_later` after 5 s each. `SHOW bad` then got `OK approved`. By then the reader had been given 62,000 copies of `listener: memory is short, so sessions whose requests have stopped arriving are failing with :full`.

A single burst of 10,000 such connections cost one refused `REVOKE` with that reader. With a reader at a serial console's 11.5 KB a second, it kept `REVOKE` refused for nearly a minute, in both of two runs. With the log in a file, a like burst delayed no revocation by more than 0.1 s.

### For the owner to decide
The ticket, README.md or NOTES.md allows each of these, but each could hurt. The first three begin with `APPROVE a`, `APPROVE b` and `SUPERSEDE b a`.
1. **One `FORGET` can send the fleet back a version.** After `FORGET b`, `ASK b` gets `INSTALL a newest`. NOTES.md asks about that for a chain's newest patch, but it also happens when `b` looks replaced. After `TRIAL c canary b` and `FORGET b`, every host outside `canary` is offered `a`. If `c` replaces `b` and is revoked, `FORGET b` turns the answer to `ASK b` from `OK 0` into `INSTALL a fallback c`. Should `FORGET` be refused when it would let out an older patch?
2. **A late `APPROVE` brings back a forgotten bad patch.** After `REVOKE a`, `FORGET a` and `APPROVE a`, `ASK b` gets `INSTALL a newest`. Both the revocation and the record are gone, so a script that sends an old list of approvals again would undo them.
3. **Forgetting the oldest patch of a fork splits its chain.** After `APPROVE c` and `SUPERSEDE c a`, `ASK` gets just `c`. After `FORGET a`, it gets `b` and `c` in one answer.
4. **A `FORGET` can use up the room for records.** When 316 patches replace `m` and it replaces 316, `FORGET m` turns 632 records into 99,856, and only 144 more can be made. With 317 of each, it gets `too_many_records`, which the ticket doesn't list.
5. **An old revocation can still release an untried patch.** On the build from before `FORGET`, send `APPROVE a`, `TRIAL b g a` and `REVOKE b`. After the upgrade, `ENDTRIAL b` and `REINSTATE b` offer `b` to every host. `SHOW` doesn't say which rule a revoked patch will be reinstated by.
6. **A damaged end of the saved changes undoes a confirmed revocation.** With the last bytes cut off or changed after a kill, the server started, said so in its log, and offered the revoked patch. It refused to start when the damage was a changed byte further in, an empty or missing file, or in a snapshot.

### What was tried
All of it was on the built server, over TCP.
- 238 random runs of up to 600 changes, against a model written for this review. `ASK`, `ASKAS`, `SHOW` and `TRIALS` were compared after each change, with kills and stops between. Half began on the build from before `FORGET`, and could be upgraded after a stop or a kill.
- Four consoles that superseded, approved and forgot 100,000 times while three hosts asked, through 60 kills and stops. No confirmed change was lost, and each `FORGET` had its author in the log.
- Strangers, odd spacing and bytes, names that look like requests, cut-off lines, and the longest `ASK` and `ASKAS`.
- 50,000 patches, and a chain of 49,000 under 1,000 trials, with nearly 100,000 records. There a `FORGET` took 12 ms, and a start after a kill 4.5 s.
- Up to 15,000 hosts that sent long lists, stalled or didn't read, with memory limits from 64 MB up and the log in a file. Every change on the second address got `OK`, the slowest in 6.4 s. With no second address, a console waited up to a minute or got `try_later`.
- A data folder that was reached by a link, replaced while in use, or opened by a second server, and a log that couldn't be written.

Throttled sign-in wasn't tried, since it applies only to public addresses. Nor was a power failure.
