# Notes

## Open questions
- **Does a replacement that isn't approved yet hold back the older patch?** SPEC.md offers "the newest approved patch that's still in force", but a superseded one "only if every patch that supersedes it has been revoked". We follow the second, so such a chain offers nothing until the replacement is approved or revoked.
- **May a chain fork or merge?** We allow both, since SPEC.md refuses only cycles. A chain is all the patches that records connect, in either direction. It can then have several patches in force, none of which supersedes another. An answer holds one of them, and the host gets the next when it has installed that one and asks again.
- **Can a revocation be undone?** Only on purpose, by a command of its own. Approving a revoked patch is refused, so an approval that's late or sent twice can't bring a bad patch back.
- **Who may connect?** SPEC.md doesn't say. Anyone who can reach the port may ask what to install, and everything else needs an administrator's token.

## What must always hold
1. A host is never offered a patch that's revoked, that nobody approved, or that it already has.
2. A host is never offered a superseded patch, unless every patch that supersedes it, directly or through others, has been revoked.
3. An answer never holds two patches from the same chain.
4. A host is never left without a patch that it should get: each chain that has one to offer is in the answer, with a true reason.
5. No patch ever supersedes itself. A record that would form a cycle is refused, and changes nothing.
6. Once an administrator is told OK, every later answer reflects the change, even after a crash, and no answer reflects half of one.
7. Only an administrator can change what hosts are offered.
