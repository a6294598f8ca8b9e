# Patch supersedence approval server
This is a TCP server that tells the hosts in a fleet which patches to install. Administrators approve patches, revoke those that misbehave, and record which patch replaces which. A host sends the patches that it has, and is offered the newest approved version of each package. If that one is revoked, the host is offered what it replaced. A patch can also be tried on some groups of hosts before the rest, and forgotten once it's no longer needed. Changes are kept across restarts.

## Try it
Run this in bash, from the project's folder. It starts a server with no data, approves two versions of a patch and revokes the newer, asks what to install along the way, and then stops the server.

    stet build
    folder=$(mktemp -d)
    token=$(od -An -N16 -tx1 /dev/urandom | tr -d ' ')
    ADMIN_TOKENS=ann:$token tmp/main --listen 127.0.0.1:7000 --data "$folder" 2>/dev/null &
    sleep 1

    exec 3<>/dev/tcp/127.0.0.1/7000
    printf '%s\n' "AUTH $token" 'APPROVE ssl-1' 'SUPERSEDE ssl-2 ssl-1' 'APPROVE ssl-2' \
      'ASK' 'REVOKE ssl-2' 'ASK ssl-2' >&3
    head -n 9 <&3

    exec 3>&-
    kill $!; wait $!; rm -r "$folder"

After the build's own output, it prints this:

    listening on 127.0.0.1:7000
    OK
    OK
    OK
    OK
    OK 1
    INSTALL ssl-2 newest
    OK
    OK 1
    INSTALL ssl-1 fallback ssl-2

The first four `OK`s are for signing in and the three changes. A host that has nothing is then told to install `ssl-2`. After the revocation, a host that has `ssl-2` is told to go back to `ssl-1`.

## The words that this page uses
- A **record** says that a newer patch replaces an older one. The newer patch then **supersedes** the older one, and all that the older one supersedes.
- A **chain** is all the patches that records connect, in either direction, such as the versions of one package. Chains may fork and merge.
- A patch is **pending** if the server has heard of it, but it's neither approved nor revoked. It isn't offered, except in a trial.
- A patch is **held back** while one that supersedes it isn't revoked, even if that one is only pending. It isn't offered then.
- A **fallback** is an approved patch that's offered again because every patch that supersedes it has been revoked.
- A **trial** lets a patch, and its own records, count for some named groups of hosts before the rest. The records that count for every host are called **ordinary**.
- A **console** is an administrator's connection.

## Running a server
    ADMIN_TOKENS=NAME:TOKEN,… tmp/main --listen HOST:PORT [--admin-listen HOST:PORT] [--data FOLDER]

`ADMIN_TOKENS` has a name and a token for each administrator, and the server doesn't start without it. There's no TLS, so use a network that you trust, or a tunnel. Stop the server with SIGTERM.

### The data folder
The server saves its changes in the `--data` folder, which is `data` in the working directory by default. **A wrong `--data` starts an empty server, which tells every host `OK 0`,** meaning that there's nothing to install. To prevent that, set `DATA_THERE=1` after the first start. The server then exits with status 2 if the folder doesn't have its data.

### Memory
A full server needs a memory limit of 256M. The limit is `STET_MEMORY` if that's set, as in `STET_MEMORY=256M`, and otherwise the container's or the machine's memory. With less, the server says so and exits with status 1, before it opens its data.

Hosts get no more memory once about a third of the limit is in use, so they can't take what the server needs to make and save changes. A host then waits up to 2 s for room, and gets `ERR try_later` if there's none. The `--listen` address takes at most 8 connections for each megabyte of the limit, so 2G lets 14,000 hosts connect at once.

### An address for consoles
Hosts can take every place for a connection on the `--listen` address, and a console then gets `ERR try_later`. So add `--admin-listen HOST:PORT`, a second address to keep for consoles, and keep hosts away from it. It has 64 places of its own, which come out of the first address's. That may be fewer if the server has under 256 file descriptors, and one public IP address may get only half. Both addresses speak the same protocol, with the same sign-in. The server prints `listening on HOST:PORT` and `listening for consoles on HOST:PORT`, and exits with status 1 if it can't listen on one of them.

### Who made a change
The log goes to standard error. It says `admin NAME asked for the change …` before each change is tried, and `admin NAME made the change …` once it's saved. A change that was refused has only the first line, and so may one that was saved just before a kill, so check with `SHOW` or `TRIALS`. A save that fails is logged with its author too. If the first line can't be written, or a pipe's reader hasn't caught up in 5 s, the change gets `ERR try_later`, even if it's a revocation. Hosts still get answers. The server doesn't sync the log, so a power failure can still lose its last lines.

So that hosts can't put the reader behind, other lines about connections are limited to one a second, after a burst of 20. The next one that's logged says how many were left out.

### Upgrading
Stop the old server with SIGTERM, and start the new one on the same folder. If the old one crashed or was killed, the new one refuses the changes that it left. Then start and stop the old one once more, or set `DATA_NEW_RULES=1` for one start.

Data from every earlier version opens. The rest of this section matters only if you ran one of these:
- **A version that has no `FORGET` request** didn't note whether a patch was approved when it revoked it. Reinstating such a patch approves it, unless it has a trial then, and revoking it again first makes no difference. You can't go back to such a version, since it can't open what this one has saved.
- **A version that never refuses a `FORGET` with `ERR holds_back`** may have forgotten a patch that this one would keep. That patch stays forgotten.

## The protocol
A request is one line of words, and replies come in the order of the requests, each as soon as it's ready. A client may send 12 MB of requests before it reads a reply, though only some hosts at a time can (NOTES.md). If it hangs up without reading, the rest of its requests may not be run.

The name of a patch or a group is 1 to 128 ASCII letters, digits and `._-+:~^@`, begins with a letter or a digit, and is case-sensitive.

### Asking what to install
A host sends `ASK`, followed by the names of the patches that it has, and needs no sign-in. It gets `OK n` and then n lines, in the order in which the server heard of the patches. There's at most one line for each chain. If a chain has several patches to offer, the one that the server heard of last goes first, so after a host installs its patches it should ask again, until it gets `OK 0`.

| Line | Why the patch was chosen |
|-|-|
| `INSTALL name newest` | Nothing supersedes it. |
| `INSTALL name fallback other` | Every patch that supersedes it has been revoked, and `other` is one of them. |

A host that's in a group sends `ASKAS group` in place of `ASK`, and a group needs no setting up. A line ends with the word `trial` if its patch is on trial.

A host should wait at least 5 s for a reply before it gives up and asks again. When thousands boot at once, hosts that are less patient can keep one another from getting answers.

### Making changes
A console sends `AUTH token` first, where the token is the rest of the line. A change gets `OK` once it's on disk. If an `APPROVE`, a `REVOKE`, a `SUPERSEDE` or a `TRIAL` that got `OK` is sent again at once, it gets `OK` and changes nothing.

| Request | What it does | Refusals |
|-|-|-|
| `APPROVE name` | Lets the patch be offered. | `revoked`, `on_trial`, `too_many_patches` |
| `REVOKE name` | Withdraws the patch everywhere, whether or not it was approved. Any trial of it is kept. | `unknown_patch` |
| `REINSTATE name` | Gives back what was revoked. A patch that was approved for everyone is approved again. Any other becomes pending, and resumes its trial if it still has one. | `unknown_patch`, `not_revoked` |
| `SUPERSEDE newer older` | Records that `newer` replaces `older`. From then on `older` isn't offered unless `newer` is revoked, even while `newer` is pending. A new name becomes known, as pending. | `cycle`, `too_many_patches`, `too_many_records` |
| `UNSUPERSEDE newer older` | Removes that one record and frees its place. A record that's the other way round, or that others only imply, isn't there to remove. Both patches stay as they are. | In order: `unknown_patch`, `no_such_record` |
| `FORGET name` | Removes the patch and every record that names it, ordinary or a trial's, and frees their places. The name is then unknown, and is a new patch, last in the order, if the server hears of it again. See Forgetting, below. | In order: `unknown_patch`, `on_trial`, `holds_back`, `too_many_records` |
| `SHOW name` | Replies `OK pending`, `OK trial`, `OK approved` or `OK revoked`, followed by `superseded other` if `other` supersedes it by ordinary records and isn't revoked. | `unknown_patch` |
| `TRIAL name group older…` | Starts a trial of the patch, or adds to the one that it has: the group, and a record that it replaces each of 0 to 100 older patches. What the trial already has is ignored. A new `name` becomes known, as pending. | In order: `revoked`, `already_approved`, `unknown_patch`, `too_many_patches`, `too_many_trials`, `too_many_groups`, `too_many_records`, `cycle` |
| `RELEASE name` | Approves the patch for everyone, makes its trial's records ordinary, and ends the trial. | `no_trial`, `revoked` |
| `ENDTRIAL name` | Drops the trial and its records. The patch stays pending or revoked. | `no_trial` |
| `TRIALS` | Replies `OK n`, and `TRIAL name state groups olders` for each trial, in the order in which the server heard of the patches. The state is `running` or `revoked`. Each list has commas between its names, in the order added, and is `-` if it's empty. | |

A refusal is `ERR` and its word, and changes nothing. These can also come:
- `ERR bad_request`, `bad_name`, `too_long`, `bad_token` and `not_admin` close the connection.
- `ERR try_later` means that nothing was done, because the server, its disk or its log is full or failing. It may close the connection too.
- After `ERR maybe_saved`, or no reply, a change may or may not have been made. Send it again, or check with `SHOW` or `TRIALS`. A removal that had been made then gets `no_such_record`, a `FORGET` gets `unknown_patch`, and a `RELEASE` or an `ENDTRIAL` gets `no_trial`.

The server holds up to 50,000 patches, 100,000 records, and 1,000 trials of 16 groups each. An `ASK` or an `ASKAS` may name 100,000 patches.

### Trials
For a host in one of a trial's groups, the patch counts as approved unless it's revoked, and all of the trial's records count as ordinary ones. For every other host, the patch isn't approved, and the trial's records neither hold patches back nor join chains. After `APPROVE ssl-1` and `TRIAL ssl-2 canary ssl-1`, `ASKAS canary` gets `INSTALL ssl-2 newest trial`, and `ASK` still gets `INSTALL ssl-1 newest`.

A cycle is refused among the ordinary records and all trials' records together, whatever their groups, and they all count toward the limit. A pair that's both ordinary and a trial's counts twice, until the trial ends. `UNSUPERSEDE` removes only an ordinary record.

### Forgetting
Each patch that replaced the forgotten one gets a record for each patch that the forgotten one replaced, unless it has that record already. So after `SUPERSEDE b a`, `SUPERSEDE c b` and `FORGET b`, `c` replaces `a`, and a host that has `c` still isn't offered `a`. Where a trial's record led to the forgotten patch, the new records are that trial's. They count toward the limit, so `too_many_records` can come if several patches replaced it and it replaced several. Forget the older ones first. Patches that only the forgotten one connected are in separate chains afterward.

A `FORGET` never lets out a patch that was held back. It gets `holds_back` if the patch isn't revoked and replaces another, unless an unrevoked patch supersedes it by ordinary records, directly or through others. So retire a package from its oldest patch up. To undo a mistyped replacement, first revoke it or remove its record. A revocation is forgotten with its patch, so a later `APPROVE` of that name is accepted.

## What's proved
Most of the proofs are about the engine, which is the code that keeps the patches and works out each answer. They hold for any host, by the approvals and records that apply to its group.

**The rules of the brief, SPEC.md:**
- A superseded patch is offered only if every patch that supersedes it has been revoked.
- No revoked or unapproved patch is offered, and neither is one that the host has.
- An answer never has two patches from one chain. It has one from each chain that has a patch to offer, and gives a true reason for it.
- A record that would form a cycle is refused, so no patch ever supersedes itself.

**The other rules:**
- Each change is accepted unless one of its refusals in the table applies, and a refused one changes nothing. An accepted one changes only the patches, records and trials that this page says it does, and keeps within the limits.
- The engine accepts the revocation of a known patch, however many patches and records there are. The patch stays revoked until it's reinstated or forgotten.
- Starting, widening or dropping a trial changes no answer outside its groups. A release changes none inside them, except to drop the word `trial`.
- A forgotten patch is in no answer until the server hears of it again. The others supersede one another as they did, and none that was held back is let out. That last part doesn't cover an earlier version's `FORGET` (see Upgrading).
- What `SHOW` and `TRIALS` find is true.
- A connection can't make a change, or use `SHOW` or `TRIALS`, until a token has been accepted on it. A change is tried only after the code that logs its author has reported success, and gets `OK` just when the engine reports that it's accepted and saved.
- Saved data is checked as it's loaded, so these rules hold after a restart too.

The proofs are about calls that end, and don't rule out a panic or running out of memory. They rely on Stet's libraries. `stet prove --list-claims` lists every claim.

## What's only tested
- Reading requests and writing replies are only tested, against a plain model of this page (src/model.tests).
- Replies to several hosts and consoles at once are tested to match some serial order.
- It's tested that no confirmed change is lost in a crash, a power failure or a disk fault, that earlier versions' data opens, and that `DATA_THERE=1` refuses an empty folder.
- Tests cover which tokens are accepted, that a few right and mistyped ones aren't logged or saved, and that the log really has each change's author. No test has so many wrong tokens that sign-in is throttled.
- The timeouts, shutting down and the limits' values are tested, and the built server is filled to its limits and restarted.
- It's tested that floods of hosts neither stop the server nor keep a console from revoking a patch, and that hosts that give up and ask again are all answered.
- It's only tested that a record from `SUPERSEDE` or `FORGET` counts just once toward the limit, and that a trial's new records are in the right order.

## Working on it
`stet test` runs the tests, and `stet prove` checks the proofs. A change has to pass `stet prove --thorough` and `stet test --thorough --scripts`. NOTES.md has the rules that must always hold.

The code is in src/:
- **main** starts the server, **talk** handles each connection, **protocol** reads requests and writes replies, and **admin** signs administrators in.
- **audience** says which limits a connection has. **memory** says how much hosts may use, **strangers** reads and writes for them within that, and **turns** decides which waiting host is answered next.
- **audit** logs who asked for a change, before it's made, and **log_quota** limits the other lines.
- **engine** runs one change or question at a time, and saves the changes.
- **catalog** and **patch** have the patches and their statuses. The rules for the other changes are in **records**, **trials** and **forgetting**. **snapshot** checks what's loaded, and **old_builds** has what only earlier versions' data needs.
- **supersedence** keeps the ordinary records and their chains, **search** finds what's superseded, and **removal** takes a patch out of the records.
- **view** works out what applies to a host's group, and **offers** chooses an answer.
- src/proofs/ has the lemmas.

The tests are in four places:
- A module's own tests are beside it, in a .tests file.
- src/scenes/ runs the whole server on a simulated network and disk, with a file for each subject. The helpers are in src/main.tests.
- The scripts in test/ run the built server, with the helpers in test/support/.
- The scripts in slow/ take minutes, so `stet test --scripts` leaves them out. Build one with `stet build slow/NAME.stet -o FILE`, and run it in an empty folder, with the built server's path in `PROGRAM`.
