# Patch supersedence approval server
A TCP server that tells hosts which patches to install. Administrators approve patches, revoke them, and record which replace which. For each chain of replacements, a host is offered the newest approved patch that's still in force, and is told why. Changes are kept across restarts.

## Running it
    stet build
    export ADMIN_TOKENS=ann:$(od -An -N16 -tx1 /dev/urandom | tr -d ' ')
    tmp/main --listen 127.0.0.1:7000 --data data &

`ADMIN_TOKENS` holds comma-separated `name:token` pairs, and the log names the administrator who made each change. There's no TLS, so use a network that you trust, or a tunnel. Stop the server with SIGTERM before you upgrade it, since a new build won't replay the log that a crash of the old one left.

Then, in bash:

    exec 3<>/dev/tcp/127.0.0.1/7000
    printf '%s\n' "AUTH ${ADMIN_TOKENS#ann:}" 'SUPERSEDE ssl-2 ssl-1' 'APPROVE ssl-1' \
      'APPROVE ssl-2' 'ASK' 'REVOKE ssl-2' 'ASK ssl-2' >&3
    head -n 9 <&3

The first `ASK` gets `INSTALL ssl-2 newest`, and the second gets `INSTALL ssl-1 fallback ssl-2`.

## The protocol
A request is one line of words, and replies come in the order of the requests. A patch's name is 1 to 128 ASCII letters, digits and `._-+:~^@`, begins with a letter or a digit, and is case-sensitive.

A host sends `ASK`, followed by the names of the patches that it has. It gets `OK n` and then n lines, at most one for each chain. After it installs them, it should ask again, until it gets `OK 0`.

| Line | Why the patch was chosen |
|-|-|
| `INSTALL name newest` | Nothing supersedes it. |
| `INSTALL name fallback other` | Every patch that supersedes it has been revoked, and `other` is one of them. |

An admin console sends `AUTH token` first. A change gets `OK` once it's on disk.

| Request | What it does | Refusals |
|-|-|-|
| `APPROVE name` | Lets the patch be offered. | `revoked`, `too_many_patches` |
| `REVOKE name` | Withdraws the patch, whether or not it was approved. | `unknown_patch` |
| `REINSTATE name` | Approves a revoked patch. | `unknown_patch`, `not_revoked` |
| `SUPERSEDE newer older` | Records that `newer` replaces `older`. From then on `older` isn't offered unless `newer` is revoked, even while `newer` awaits approval. | `cycle`, `too_many_patches`, `too_many_records` |
| `SHOW name` | Replies `OK pending`, `OK approved` or `OK revoked`, followed by `superseded other` if `other` supersedes it and isn't revoked. | `unknown_patch` |

A refusal is `ERR` and its word, and changes nothing. These can also come:
- `ERR bad_request`, `bad_name`, `too_long`, `bad_token` and `not_admin` close the connection.
- `ERR try_later` means that nothing was done, because the server or its disk is full or failing.
- After `ERR maybe_saved`, or no reply, a change may or may not have been made. Send it again, or check with `SHOW`.

The server holds up to 50,000 patches and 100,000 records, and an `ASK` may name 100,000 patches.

## What's proved
These are about the functions that change the catalog and choose an answer.
- Each patch that's offered is approved, isn't revoked, and isn't one that the host has. Every patch that supersedes it, directly or through others, has been revoked.
- The reason that's given for each is true.
- An answer never has two patches from one chain, and has one from each chain that has such a patch to offer.
- No patch ever supersedes itself. A record that would form a cycle is refused, and any other is accepted if there's room for it and two more patches.
- A refused change leaves the catalog as it was. Approving, revoking or reinstating a patch sets its status and no other's, and a known patch can always be revoked. A record changes no status, and adds or loses no other record.

The rest is only tested:
- Reading requests, writing replies, that each command calls the right function, and which patch goes first when a chain has several. Replies are compared with a plain model of the spec.
- `SHOW`, and that only an administrator can use it or make a change.
- That the answers which hosts get during changes match some serial order, and that no confirmed change is lost in a crash, a power failure or a disk fault.
- That the built server works at its limits (test/largest.stet).

## The code
- **main**, **talk**, **admin** and **protocol** start the server and handle its connections.
- **engine** runs one change or question at a time, and logs the changes.
- **catalog** and **patch** have the patches and the rules for changing them, **supersedence** has the records and chains, and **offers** chooses an answer.
