# Notes

## What must always hold
Rules 1 to 4 hold for each host by the approvals and records that apply to it: the ordinary ones, and those of the trials that have its group.

1. A host is never offered a patch that's revoked, that nobody approved, or that it already has.
2. A host is never offered a superseded patch, unless every patch that supersedes it, directly or through others, has been revoked.
3. An answer never holds two patches from the same chain.
4. A host is never left without a patch that it should get: each chain that has one to offer is in the answer, with a true reason.
5. No patch ever supersedes itself, even by the ordinary records and all trials' records together. A record that would form a cycle is refused, and changes nothing.
6. Once an administrator is told OK, every later answer reflects the change, even after a crash, and no answer reflects half of one.
7. Only an administrator can change what hosts are offered.
8. After a record is removed, every answer follows from just the records that are left, also after a restart.
9. Nothing that hosts send to the first address stops the server, or keeps an administrator from revoking a patch on the second.
10. No change survives a kill without its author's name in the log. No line says that a change was made before that's known.
11. Starting, widening or dropping a trial changes no answer for a host outside its groups.
12. A release changes no answer in the trial's groups, except to drop the word `trial`. No limit or cycle can stop it.
13. A forgotten patch is in no answer, even after a crash, until the server hears of it again.
14. Forgetting a patch changes no other patch's status, and leaves the others in the same order. It doesn't change which of them supersede which, for any host.
15. Revoking and reinstating a patch that isn't approved doesn't approve it, unless a build from before `FORGET` revoked it.
16. While the server runs it keeps answering, however many hosts give up and ask again, so long as they wait at least 5 s for a reply.
17. Forgetting a patch never lets out a patch that was held back, for any host.

## Other rules
- A replacement that awaits approval holds back the older patch, so its chain may offer nothing until it's approved or revoked.
- Chains may fork and merge. A chain is all the patches that records connect, in either direction, so it can have several in force. An answer holds one of them, and the host gets the next when it has installed that one and asks again.
- Only `REINSTATE` undoes a revocation, so an approval that's late or sent twice can't bring a bad patch back. That lasts until the patch is forgotten, and an `APPROVE` of its name then approves a new patch.
- A patch that a build from before `FORGET` revoked is approved when it's reinstated, unless it has a trial then. Revoking it again makes no difference to that.
- Anyone who can reach the server may ask what to install, as a host of any group. Everything else needs an administrator's token.
- An `ASK` or `ASKAS` with an ill-formed name is refused whole, since a wrong list of what a host has would give a wrong answer.
- When a chain has several patches for a host, the one that the server heard of last goes first. An answer lists its patches in the order in which the server heard of them.
- The server hears of a patch from `APPROVE`, `TRIAL` or `SUPERSEDE`, which takes the older name first. A well-formed name in an `ASK` that it hasn't heard of is ignored.
- A host that has a revoked patch is offered the fallback, and isn't told to remove anything.
- Repeating an approval, a revocation or a record gets `OK`, and changes nothing.
- Only `FORGET` removes a patch. `UNSUPERSEDE` removes just the one record that it names, and both patches keep their statuses and their places in the order. The record no longer counts toward the limit, and can be made again.
- Repeating a removal gets `no_such_record`, as does a record that's the other way round or only implied. An unknown name gets `unknown_patch` first.
- The server works on one `ASK` or `ASKAS` at a time for each 256M of its memory limit, up to 32, and a change, a `SHOW` or a `TRIALS` goes ahead of the rest.
- Of the hosts that are waiting, the one that asked last goes first, except that every eighth turn is for the one that has waited longest. A host that closes only its sending side is answered like any other.
- When hosts have used up their memory, one whose request is over 256 bytes gets `try_later` and is closed, and one whose answer has no room gets `try_later`. Unfinished requests are refused first. A host that then reads none of its answer for 2 s is reset. At 256M, eight hosts that are slow to read the largest answer leave no room for another.
- For each 256M of the memory limit, one host at a time may go on sending while its reply waits to be read. Any other has only the sockets' buffers, and is dropped after a minute if it won't read first.
- The limits on reading and writing don't apply on the second address, or once a connection has signed in.
- Once there's no room for records, a new one gets `too_many_records` even if it would also form a cycle, unless it's a `SUPERSEDE` that names one patch twice.
- A connection is closed after five idle minutes, or if a request takes over a minute to arrive. A last line with no newline isn't run.
- The server doesn't start without `ADMIN_TOKENS`.
- A second `AUTH` on a connection changes who is signed in there.
- A change that gets `try_later` or `maybe_saved` from a failed save is logged with its author too.
- No change is made while its author can't be logged, not even a revocation.
- A trial's patch keeps the place in the order that it had when the server first heard of it, also after a release.
- A `TRIAL` that names its own patch as an older one gets `unknown_patch` if that patch is new, and otherwise counts as a cycle.
- An older patch that a `TRIAL` names twice makes one record, but counts twice toward the request's 100 names.
- If a revoked trial and an ordinary record both replace a patch, the trial's groups are told of the trial's patch as the reason for falling back. Among several such trials, it's the one whose record was added last.
- A host that has a patch from a dropped trial is offered what it replaced, as any other host is, and isn't told to remove anything.
- Repeating a `RELEASE` or an `ENDTRIAL` gets `no_trial`.
- When memory is short, a `TRIAL` may get `try_later`, but a `RELEASE`, an `ENDTRIAL` or a `FORGET` goes ahead as a revocation does.
- A patch whose trial is revoked still has that trial, so `FORGET` gets `on_trial` until an `ENDTRIAL`. A trial that loses its last record to a `FORGET` goes on.
- The records that a `FORGET` adds are like any others. A fallback may name their newer patch, `UNSUPERSEDE` removes an ordinary one, and a trial's go last in its list, in the order in which the server heard of the older patches. A pair that's recorded already isn't added again, but one that's only implied is.
- Patches that only a forgotten one connected, such as two that it replaced, are in separate chains afterward. One answer may then hold both, since neither was held back.
- A `FORGET` gets `holds_back` even if the patches that it replaces are revoked, or something else holds them back too.
- A patch that a build from before `holds_back` forgot stays forgotten, even if that `FORGET` would now be refused.
