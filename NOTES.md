# Notes

## What must always hold
Rules 1 to 4 hold for each host by the approvals and records that apply to it: the ordinary ones, and those of the trials that have its group.

1. A host is never offered a patch that's revoked, that nobody approved, or that it already has.
2. A host is never offered a superseded patch, unless every patch that supersedes it, directly or through others, has been revoked.
3. An answer never holds two patches from the same chain.
4. A host is never left without a patch that it should get: each chain that has one to offer is in the answer, with a true reason.
5. No patch ever supersedes itself, even by the ordinary records and all trials' records together. A record that would form a cycle is refused, and changes nothing.
6. Once an administrator is told OK, every later answer reflects the change, even after a crash, and no answer reflects half of one.
7. Only an administrator can change what hosts are offered.
8. After a record is removed, every answer follows from just the records that are left, also after a restart.
9. Nothing that hosts send to the first address stops the server, or keeps an administrator from revoking a patch on the second.
10. No change survives a kill without its author's name in the log. No line says that a change was made before that's known.
11. Starting, widening or dropping a trial changes no answer for a host outside its groups.
12. A release changes no answer in the trial's groups, except to drop the word `trial`. No limit or cycle can stop it.
13. A forgotten patch is in no answer, even after a crash, until the server hears of it again.
14. Forgetting a patch changes no other patch's status, and leaves the others in the same order. It doesn't change which of them supersede which, for any host.
15. Revoking and reinstating a patch that isn't approved doesn't approve it, unless a version that had no `FORGET` revoked it.
16. While the server runs it keeps answering, however many hosts give up and ask again, so long as they wait at least 5 s for a reply.
17. Forgetting a patch never lets out a patch that was held back, for any host.

## Other rules
These are the ones that neither SPEC.md nor README.md gives.

- The server hears of a patch from `APPROVE`, `TRIAL` or `SUPERSEDE`, which takes the older name first.
- In an `ASK` or an `ASKAS`, a name that the server hasn't heard of is ignored. An ill-formed one has the whole request refused, since a wrong list of what a host has would give a wrong answer.
- A host is never told to remove a patch, even one that was revoked or whose trial was dropped.
- If a revoked trial and an ordinary record both replace a patch, the trial's groups are told of the trial's patch as the reason for falling back. Among several such trials, it's the one whose record was added last.
- Once there's no room for records, a new one gets `too_many_records` even if it would also form a cycle, unless it's a `SUPERSEDE` that names one patch twice.
- A `TRIAL` that names its own patch as an older one gets `unknown_patch` if that patch is new, and otherwise counts as a cycle. An older patch that it names twice makes one record, but counts twice toward the request's 100 names.
- The records that a `FORGET` adds to a trial go last in its list, in the order in which the server heard of the older patches.
- A second `AUTH` on a connection changes who is signed in there.
- A connection is closed after five idle minutes, or if a request takes over a minute to arrive. A last line with no newline isn't run, but a host that closes only its sending side is answered like any other.
- The server works on one `ASK` or `ASKAS` at a time for each 256M of its memory limit, up to 32, and a change, a `SHOW` or a `TRIALS` goes ahead of the rest. Of the hosts that are waiting, the one that asked last goes first, except that every eighth turn is for the one that has waited longest.
- When memory is short, an `APPROVE`, a `SUPERSEDE` or a `TRIAL` may get `try_later`, and the other changes go ahead.
- Two limits apply to a client on the first address, until it signs in:
  - When hosts have used up their memory, one whose request is over 256 bytes gets `try_later` and is closed, and one whose answer has no room gets `try_later`. Unfinished requests are refused first. A host that then reads none of its answer for 2 s is reset. At 256M, eight hosts that are slow to read the largest answer leave no room for another.
  - For each 256M of the memory limit, one host at a time may go on sending while its reply waits to be read. Any other has only the sockets' buffers, and is dropped after a minute if it won't read first.
