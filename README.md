# Patch supersedence approval server
A TCP server that tells hosts which patches to install. Administrators approve patches, revoke them, and record which replace which. For each chain of replacements, a host is offered the newest approved patch that's still in force, and is told why. Changes are kept across restarts.

## Running it
    stet build
    export ADMIN_TOKENS=ann:$(od -An -N16 -tx1 /dev/urandom | tr -d ' ')
    tmp/main --listen 127.0.0.1:7000 --data data &

`ADMIN_TOKENS` holds comma-separated `name:token` pairs. There's no TLS, so use a network that you trust, or a tunnel. Stop the server with SIGTERM before you upgrade it, since a new build won't replay the saved changes that a crash of the old one left, unless you set `DATA_NEW_RULES=1`.

Then, in bash:

    exec 3<>/dev/tcp/127.0.0.1/7000
    printf '%s\n' "AUTH ${ADMIN_TOKENS#ann:}" 'SUPERSEDE ssl-2 ssl-1' 'APPROVE ssl-1' \
      'APPROVE ssl-2' 'ASK' 'REVOKE ssl-2' 'ASK ssl-2' >&3
    head -n 9 <&3

The first `ASK` gets `INSTALL ssl-2 newest`, and the second gets `INSTALL ssl-1 fallback ssl-2`.

### An address for consoles
Hosts can take every place on the `--listen` address, and a console then gets `ERR try_later`. So add `--admin-listen HOST:PORT`, a second address to keep for consoles, and keep hosts away from it. It has 64 places of its own, which come out of the first address's. That may be fewer if the server has under 256 file descriptors, and one public IP address may get only half. Both addresses speak the same protocol, with the same sign-in. The server prints `listening on HOST:PORT` and `listening for consoles on HOST:PORT`, and exits with status 1 if it can't listen on one of them.

### Who made a change
The log goes to standard error. It says `admin NAME asked for the change …` before each change is tried, and `admin NAME made the change …` once it's saved. A change that was refused has only the first line, and so may one that was saved just before a kill, so check with `SHOW`. If the first line can't be written, or a pipe's reader hasn't caught up in 5 s, the change gets `ERR try_later`, even if it's a revocation. Hosts still get answers. The server doesn't sync the log, so a power failure can still lose its last lines.

## The protocol
A request is one line of words, and replies come in the order of the requests, each as soon as it's ready. A client may send 12 MB of requests before it reads a reply. If it hangs up without reading, the rest of its requests may not be run.

A patch's name is 1 to 128 ASCII letters, digits and `._-+:~^@`, begins with a letter or a digit, and is case-sensitive.

A host sends `ASK`, followed by the names of the patches that it has. It gets `OK n` and then n lines, at most one for each chain. After it installs them, it should ask again, until it gets `OK 0`.

| Line | Why the patch was chosen |
|-|-|
| `INSTALL name newest` | Nothing supersedes it. |
| `INSTALL name fallback other` | Every patch that supersedes it has been revoked, and `other` is one of them. |

An admin console sends `AUTH token` first, where the token is the rest of the line. A change gets `OK` once it's on disk.

| Request | What it does | Refusals |
|-|-|-|
| `APPROVE name` | Lets the patch be offered. | `revoked`, `too_many_patches` |
| `REVOKE name` | Withdraws the patch, whether or not it was approved. | `unknown_patch` |
| `REINSTATE name` | Approves a revoked patch. | `unknown_patch`, `not_revoked` |
| `SUPERSEDE newer older` | Records that `newer` replaces `older`. From then on `older` isn't offered unless `newer` is revoked, even while `newer` awaits approval. | `cycle`, `too_many_patches`, `too_many_records` |
| `UNSUPERSEDE newer older` | Removes the one record that `SUPERSEDE newer older` made. Both patches stay as they are, and answers then go by the records that are left. | `unknown_patch`, `no_such_record` |
| `SHOW name` | Replies `OK pending`, `OK approved` or `OK revoked`, followed by `superseded other` if `other` supersedes it and isn't revoked. | `unknown_patch` |

A refusal is `ERR` and its word, and changes nothing. These can also come:
- `ERR bad_request`, `bad_name`, `too_long`, `bad_token` and `not_admin` close the connection.
- `ERR try_later` means that nothing was done, because the server, its disk or its log is full or failing. It may close the connection too.
- After `ERR maybe_saved`, or no reply, a change may or may not have been made. Send it again, or check with `SHOW`. A removal that had been made then gets `no_such_record`.

The server holds up to 50,000 patches and 100,000 records, and an `ASK` may name 100,000 patches.

## What's proved
Of the answers that the engine finds (`look_up`), for every catalog:
- Each patch that's offered is approved, isn't revoked, and isn't one that the host has. Every patch that supersedes it, directly or through others, has been revoked.
- The reason that's given for each is true.
- An answer never has two patches from one chain, and has one from each chain that has such a patch to offer. A chain is exactly the patches that records connect, in either direction.
- Where a chain has several such patches, the one that the server heard of last is offered. An answer is in the order in which the server heard of its patches.
- `SHOW` finds a patch's true status. It names a patch that supersedes it and isn't revoked, just when there is one.

Of the changes that the engine makes (`execute`):
- Each is accepted unless one of its refusals in the table above applies, right up to the limits, and then it gets that refusal. A known patch is always accepted for revoking.
- No patch ever supersedes itself, and no change takes the catalog past its limits.
- A refused change leaves the catalog as it was, and so does a repeated approval, revocation or record.
- Approving, revoking or reinstating a patch sets its status, and changes no other status or record. A record adds just itself, and any patch that's new as pending.
- Removing a record takes out just that one and frees its place, and leaves every patch's status and order alone. No other command loses a record.
- A revoked patch stays revoked until it's reinstated, and a patch becomes approved only by a command that approves or reinstates it.

Of a connection:
- It gets no change or `SHOW` to the engine until the library has accepted a token on it.
- No change goes to the engine until `audit.log_request` has been given it and its author, and has reported their line as written. That the line was written is only tested.
- The reply that's made for a change is `OK` just when server/state_machine reports that change as accepted.

Of a restart:
- The records and chains in a snapshot are checked as they're loaded, so the rules above hold of whatever is loaded. That check never turns away records and chains that the server saved.

The proofs are about calls that end, and don't rule out a panic or running out of memory. They rely on Stet's libraries.

## What's only tested
- Reading requests, writing replies, and passing both between a connection and the engine. Replies are compared with a plain model of the spec, which has every request but `AUTH`.
- Which tokens are accepted, who the log says made a change, also after a crash or with a log that stalls or fails (test/authors.stet), and that the server needs `ADMIN_TOKENS`. No token shows in a reply, the log or the data, for a few right and mistyped lines.
- That replies to several hosts and consoles at once match some serial order, in one fixed race and in generated ones.
- That no confirmed change is lost in a crash, a power failure or a disk fault, and whether a failed change gets `try_later` or `maybe_saved`.
- That a batch of requests gets each reply on time, the two connection timeouts, and shutting down.
- That 16 consoles can sign in and revoke on the second address while clients fill and flood the first (test/crowd.stet), and that a revocation goes ahead of waiting hosts.
- That a snapshot from before `UNSUPERSEDE` still opens.
- The limits' values, and that the built server works and restarts at them (test/largest.stet).

No test runs the server short of memory, or has so many wrong tokens that sign-in is throttled.

## The code
- **main**, **talk**, **admin** and **protocol** start the server and handle its connections.
- **audit** logs who asked for a change, before it's made.
- **engine** runs one change or question at a time, and saves the changes.
- **catalog** and **patch** have the patches and the rules for changing them, **supersedence** has the records and chains, and **offers** chooses an answer.
- src/proofs/ has the lemmas about paths and chains.
