# Patch supersedence approval server
A TCP server that tells hosts which patches to install. Administrators approve patches, revoke them, and record which replace which. For each chain of replacements, a host is offered the newest approved patch that's still in force, and is told why. A patch can be tried on some groups of hosts before the rest, and forgotten once it's no longer needed. Changes are kept across restarts.

## Running it
    stet build
    export ADMIN_TOKENS=ann:$(od -An -N16 -tx1 /dev/urandom | tr -d ' ')
    tmp/main --listen 127.0.0.1:7000 --data data &

`ADMIN_TOKENS` holds comma-separated `name:token` pairs. There's no TLS, so use a network that you trust, or a tunnel. Stop the server with SIGTERM before you upgrade it, since a new build won't replay the saved changes that a crash of the old one left, unless you set `DATA_NEW_RULES=1`. A build from before `FORGET` can't open data that this one has saved. A patch that such a build revoked is approved when it's reinstated, unless it has a trial then.

Then, in bash:

    exec 3<>/dev/tcp/127.0.0.1/7000
    printf '%s\n' "AUTH ${ADMIN_TOKENS#ann:}" 'SUPERSEDE ssl-2 ssl-1' 'APPROVE ssl-1' \
      'APPROVE ssl-2' 'ASK' 'REVOKE ssl-2' 'ASK ssl-2' >&3
    head -n 9 <&3

The first `ASK` gets `INSTALL ssl-2 newest`, and the second gets `INSTALL ssl-1 fallback ssl-2`.

### Memory
A full server needs a memory limit of 256M. The limit is `STET_MEMORY` if that's set, as in `STET_MEMORY=256M`, and otherwise the container's or the machine's memory. With less, the server says so and exits with status 1, before it opens its data.

Hosts get no more memory once about a third of the limit is in use, so they can't take what consoles and snapshots need. A host then waits up to 2 s for room, and gets `ERR try_later` if there's none. The first address has at most 8 places for each megabyte of the limit, so 2G lets 14,000 hosts connect at once.

### An address for consoles
Hosts can take every place on the `--listen` address, and a console then gets `ERR try_later`. So add `--admin-listen HOST:PORT`, a second address to keep for consoles, and keep hosts away from it. It has 64 places of its own, which come out of the first address's. That may be fewer if the server has under 256 file descriptors, and one public IP address may get only half. Both addresses speak the same protocol, with the same sign-in. The server prints `listening on HOST:PORT` and `listening for consoles on HOST:PORT`, and exits with status 1 if it can't listen on one of them.

### Who made a change
The log goes to standard error. It says `admin NAME asked for the change …` before each change is tried, and `admin NAME made the change …` once it's saved. A change that was refused has only the first line, and so may one that was saved just before a kill, so check with `SHOW` or `TRIALS`. If the first line can't be written, or a pipe's reader hasn't caught up in 5 s, the change gets `ERR try_later`, even if it's a revocation. Hosts still get answers. The server doesn't sync the log, so a power failure can still lose its last lines.

So that hosts can't put the reader behind, other lines about connections are limited to one a second, after a burst of 20. The next one that's logged says how many were left out.

## The protocol
A request is one line of words, and replies come in the order of the requests, each as soon as it's ready. A client may send 12 MB of requests before it reads a reply, though only some hosts at a time can (NOTES.md). If it hangs up without reading, the rest of its requests may not be run.

The name of a patch or a group is 1 to 128 ASCII letters, digits and `._-+:~^@`, begins with a letter or a digit, and is case-sensitive.

A host sends `ASK`, followed by the names of the patches that it has. It gets `OK n` and then n lines, at most one for each chain. After it installs them, it should ask again, until it gets `OK 0`. A host that's in a group sends `ASKAS group` in place of `ASK`. A group needs no setting up, and no sign-in.

A host should wait at least 5 s for a reply before it gives up and asks again. When thousands boot at once, hosts that are less patient can keep one another from getting answers.

| Line | Why the patch was chosen |
|-|-|
| `INSTALL name newest` | Nothing supersedes it. |
| `INSTALL name fallback other` | Every patch that supersedes it has been revoked, and `other` is one of them. |

The line ends with the word `trial` if the patch is on trial.

An admin console sends `AUTH token` first, where the token is the rest of the line. A change gets `OK` once it's on disk.

| Request | What it does | Refusals |
|-|-|-|
| `APPROVE name` | Lets the patch be offered. | `revoked`, `on_trial`, `too_many_patches` |
| `REVOKE name` | Withdraws the patch everywhere, whether or not it was approved. Any trial of it is kept. | `unknown_patch` |
| `REINSTATE name` | Gives back what was revoked. A patch that was approved for everyone is approved again. Any other becomes pending, and resumes its trial if it still has one. | `unknown_patch`, `not_revoked` |
| `SUPERSEDE newer older` | Records that `newer` replaces `older`. From then on `older` isn't offered unless `newer` is revoked, even while `newer` awaits approval. | `cycle`, `too_many_patches`, `too_many_records` |
| `UNSUPERSEDE newer older` | Removes the one record that `SUPERSEDE newer older` made. Both patches stay as they are, and answers then go by the records that are left. | `unknown_patch`, `no_such_record` |
| `FORGET name` | Removes the patch and every record that names it, ordinary or a trial's, and frees their places. The name is then unknown, and is a new patch, last in the order, if the server hears of it again. See Forgetting, below. | In order: `unknown_patch`, `on_trial`, `holds_back`, `too_many_records` |
| `SHOW name` | Replies `OK pending`, `OK trial`, `OK approved` or `OK revoked`, followed by `superseded other` if `other` supersedes it by ordinary records and isn't revoked. | `unknown_patch` |
| `TRIAL name group older…` | Starts a trial of the patch, or adds to the one that it has: the group, and a record that it replaces each of 0 to 100 older patches. What the trial already has is ignored. A new `name` becomes known, as pending. | In order: `revoked`, `already_approved`, `unknown_patch`, `too_many_patches`, `too_many_trials`, `too_many_groups`, `too_many_records`, `cycle` |
| `RELEASE name` | Approves the patch for everyone, makes its trial's records ordinary, and ends the trial. | `no_trial`, `revoked` |
| `ENDTRIAL name` | Drops the trial and its records. The patch stays pending or revoked. | `no_trial` |
| `TRIALS` | Replies `OK n`, and `TRIAL name state groups olders` for each trial, in the order in which the server heard of the patches. The state is `running` or `revoked`. Each list has commas between its names, in the order added, and is `-` if it's empty. | |

A refusal is `ERR` and its word, and changes nothing. These can also come:
- `ERR bad_request`, `bad_name`, `too_long`, `bad_token` and `not_admin` close the connection.
- `ERR try_later` means that nothing was done, because the server, its disk or its log is full or failing. It may close the connection too.
- After `ERR maybe_saved`, or no reply, a change may or may not have been made. Send it again, or check with `SHOW` or `TRIALS`. A removal that had been made then gets `no_such_record`, a `FORGET` gets `unknown_patch`, and a `RELEASE` or an `ENDTRIAL` gets `no_trial`.

The server holds up to 50,000 patches, 100,000 records, and 1,000 trials of 16 groups each. An `ASK` or an `ASKAS` may name 100,000 patches.

### Trials
For a host in one of a trial's groups, the patch counts as approved unless it's revoked, and all of the trial's records count as ordinary ones, which are those that `SUPERSEDE` makes. For every other host, the patch isn't approved, and the trial's records neither hold patches back nor join chains. After `APPROVE ssl-1` and `TRIAL ssl-2 canary ssl-1`, `ASKAS canary` gets `INSTALL ssl-2 newest trial`, and `ASK` still gets `INSTALL ssl-1 newest`.

A cycle is refused among the ordinary records and all trials' records together, whatever their groups, and they all count toward the limit. A pair that's both ordinary and a trial's counts twice, until the trial ends. `UNSUPERSEDE` removes only an ordinary record.

### Forgetting
Each patch that replaced the forgotten one gets a record for each patch that the forgotten one replaced, unless it has that record already. So after `SUPERSEDE b a`, `SUPERSEDE c b` and `FORGET b`, `c` replaces `a`, and a host that has `c` still isn't offered `a`. Where a trial's record led to the forgotten patch, the new records are that trial's. They count toward the limit, so `too_many_records` can come if several patches replaced it and it replaced several. Forget the older ones first.

A `FORGET` never lets out a patch that was held back. It gets `holds_back` if the patch isn't revoked and replaces another, unless an unrevoked patch supersedes it by ordinary records, directly or through others. So retire a package from its oldest patch up. To undo a mistyped replacement, first revoke it or remove its record. A revocation is forgotten with its patch, so a later `APPROVE` of that name is accepted.

## What's proved
Most of these rules are about the engine, which keeps the patches, records and trials (the catalog), and works out each answer. Reading a request, writing its reply and surviving a crash are only tested.

Of answers (`look_up`), for any host, by the approvals and records that apply to it:
- Each patch that's offered is approved, isn't revoked, and isn't one that the host has. Every patch that supersedes it, directly or through others, has been revoked.
- A patch that isn't approved for everyone is offered only to a group that its trial names.
- The reason that's given for each patch is true, and the patch is marked `trial` just when it's on trial.
- An answer never has two patches from one chain, and has one from each chain that has a patch that may be offered. A chain is exactly the patches that records connect, in either direction.
- Where a chain has several that may be offered, the one that the server heard of last is offered. An answer is in the order in which the server heard of its patches.
- `SHOW` finds a patch's true status, and whether it's on trial. It names a patch that supersedes it by ordinary records and isn't revoked, just when there is one.
- `TRIALS` finds each trial once, in the order in which the server heard of the patches, with its true state, groups and older patches.

Of changes (`execute`):
- Each is accepted unless one of its refusals in the table above applies, right up to the limits, and then it gets that refusal.
- However full the catalog is, a known patch can be revoked, a running trial can be released, and a patch that has no trial and replaces nothing can be forgotten. A change can still get `try_later` before it reaches the engine, or if it can't be saved.
- No patch ever supersedes itself, even by all the records together, and no change takes the catalog past its limits.
- A refused change leaves the catalog as it was, and so does a repeated approval, revocation, record or `TRIAL`.
- Approving, revoking or reinstating a patch sets its status, and changes no other status, record or trial.
- `SUPERSEDE` adds just its record, and any new patch as pending.
- `UNSUPERSEDE` removes just its record and frees its place, and leaves every patch's status and order alone. No other command loses an ordinary record, except that `FORGET` drops those that name its patch.
- `TRIAL` adds just its group, its records and any new patch as pending. `ENDTRIAL` drops just that trial and its records. `RELEASE` does too, and approves the patch and makes those records ordinary.
- Starting, widening or dropping a trial changes no answer for a host outside its groups. A release changes no answer in its groups, except to drop the word `trial`. Both hold line for line, down to which revoked patch a fallback names.
- `FORGET` removes just its patch and the records that name it, and frees their places. It adds just the records that Forgetting describes. The other patches keep their statuses, their order and their trials' groups.
- A forgotten patch is in no answer, not even as a reason, until a command makes its name known again.
- After a `FORGET`, the other patches supersede one another just as they did, for every host. Patches that only the forgotten one connected are now in separate chains.
- After a `FORGET`, no host is offered a patch that an unrevoked one superseded for it before, even if that was the forgotten one. That leaves out the `FORGET`s of builds from before `holds_back`, which a restart runs again by their own rule.
- A revoked patch stays revoked until it's reinstated or forgotten, and a patch becomes approved only by a command that approves, reinstates or releases it. Only a release approves one that's on trial.
- However often a patch is revoked and reinstated, it ends up approved just when it was approved before. That leaves out revocations by builds from before `FORGET`.

Of a connection:
- It can't make a change, or use `SHOW` or `TRIALS`, until a token has been accepted on it.
- No change is tried until the code that logs it and its author has reported success. That the line was really written is only tested.
- A change gets `OK` just when the engine reports that it's accepted and saved.

Of a restart:
- A snapshot, which is a saved copy of the catalog, is checked as it's loaded, so the rules above hold of whatever is loaded. That check never turns away what the server saved.

The proofs are about calls that end, and don't rule out a panic or running out of memory. They rely on Stet's libraries.

## What's only tested
- Reading requests, writing replies, and passing both between a connection and the engine. Replies are compared with a plain model of the spec, which has every request but `AUTH`.
- That a record that `SUPERSEDE` or `FORGET` adds counts just once toward the limit.
- That the records of one `TRIAL` are kept in the order of its names, and the order of a trial's records after a `FORGET`.
- Which tokens are accepted, who the log says made a change, also after a crash or with a log that stalls or fails (test/authors.stet), and that the server needs `ADMIN_TOKENS`. No token shows in a reply, the log or the data, for a few right and mistyped lines.
- That replies to several hosts and consoles at once match some serial order, in three fixed races and in generated ones.
- That no confirmed change is lost in a crash, a power failure or a disk fault, and whether a failed change gets `try_later` or `maybe_saved`.
- That a batch of requests gets each reply on time, the two connection timeouts, and shutting down.
- That 16 consoles can sign in and revoke on the second address while clients fill and flood the first (test/crowd.stet), and that a revocation goes ahead of waiting hosts.
- That hosts that give up and ask again are all answered, and so is one that waits while others keep coming. slow/boot_storm.stet has 14,000 of them, with timeouts of 10 s and 3 s.
- That the server refuses a memory limit of 32M or 128M. At 256M, that a full one answers the longest request, and that twelve kinds of flood neither stop it, keep a change from being made nor fill the log (test/short_memory.stet and test/strangers.stet).
- That a revocation gets `OK` during a flood, with a log that's read at 100 KB a second (test/flooded_log.stet and slow/flooded_log.stet).
- That a snapshot from before `UNSUPERSEDE` and trials still opens. So do a snapshot and a log from before `FORGET`, and their revoked patches are reinstated by the earlier rule. So does a log from before `holds_back`.
- The limits' values, and that the built server works and restarts at them (test/largest.stet, test/largest_trials.stet and test/largest_forgetting.stet).

No test has so many wrong tokens that sign-in is throttled.

The scripts in slow/ take minutes, so `stet test --scripts` leaves them out. Build one with `stet build slow/NAME.stet -o FILE`, and run it in an empty folder, with the built server's path in `PROGRAM`.

## The code
- **main**, **talk**, **admin** and **protocol** start the server and handle its connections.
- **turns** decides which waiting host is answered next. **memory** says how much hosts may use, and **strangers** reads and writes for them within that.
- **audit** logs who asked for a change, before it's made, and **log_quota** limits the other lines.
- **engine** runs one change or question at a time, and saves the changes.
- **catalog** and **patch** have the patches and the rules for changing them, with **trials** for trials, **forgetting** for `FORGET` and **snapshot** for what's loaded.
- **supersedence** has the ordinary records and their chains, **search** follows any list of records, and **removal** takes a patch out of one.
- **view** works out what applies to a host's group, and **offers** chooses an answer.
- src/proofs/ has the lemmas about paths, cycles and chains, about which answers a trial leaves alone, and about what a `FORGET` keeps.
