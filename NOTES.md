# Notes

## Rules that always hold
1. A tenant's expedited bandwidth, summed over its sites' current policies, never exceeds its contract. That binds a publish, a rollback, a copy, a rollout, an undo and a new contract alike. For a rollout or an undo, only the total afterwards counts.
2. Every marking uses a code from 0 to 63, and each policy's queue weights sum to exactly 100.
3. A router's key fetches only the current policy of its own site.
4. A site's version numbers only increase, and a published version never changes. Rolling back publishes the earlier content as a new version.
5. Only the provider's staff set a contract, and only a tenant's own admins reach its sites, policies, rollouts and keys.
6. A tenant's admins see every account that can publish for it, and no reply to them depends on other tenants' data.
7. The newest owner can't be removed, so there is always an owner.
8. A removed person's password, sessions and unused invitations let nobody in.
9. A rollout gives every one of its sites exactly one new version, at one instant, or changes nothing, even in a crash or a race.
10. A rollout never replaces a version other than the one that `if_version` names, and an undo never replaces later work.
11. A tenant's rollouts are numbered from 1 without gaps, and never change.
12. A copy of a site starts with exactly the policy that its `copied_from` names. Copying changes nothing at the original, and a later change to either leaves the other alone.
13. Nothing is saved by a dry run, a refused request for a site, a write with a query in its URL, or a write whose connection closed while it was waiting.
14. One tenant's rollout holds up no other tenant's routers, reads or writes, whoever logs out, changes their password or is removed meanwhile.

## Other rules

### Requests
- Bandwidth is a whole number of kilobits a second, from 0 to 10^12.
- A whole number of up to 15 digits may end in `.0`, in `copy_from` too. A longer one with a decimal point gets 400, as does a fraction, an exponent or a number that doesn't fit in 64 bits.
- The name of a tenant, site, class or queue, and a key's label, has 1 to 64 printable characters, with no space at either end. So does a rollout's `comment`, with up to 200. The only whitespace is the plain space. Invisible characters are refused, except for the joiners inside Persian and Indic words, and a few blank ones that pass (U+1D159, U+16FE4, U+13441 and U+13442). Saved names that break this rule are still shown, fetched, restored and copied.
- Tenants' names are unique, and so are the names of one tenant's sites. Names are compared by their exact characters, so those that differ in case, or in how an accent was typed, are different.
- A new tenant's or site's id is a random number below 2^53. Both are listed oldest first.
- A tenant may have 10,000 sites, and a site 1,000 keys. Any body but a new rollout's may be 64 KiB.

### Waiting
- A rollout or an undo may take 2 minutes, and any other request 30 seconds.
- A tenant's writes take turns. One that gets no turn in 25 seconds is refused with 503 `busy`, and can be sent again.
- An admin's logout, new password or removal waits for any write of theirs that has its turn, and gets 503 if that takes too long. That changes nothing, and it can be sent again. At each copy of the server, only two of a tenant's admins are logged out at once, and others wait behind them. So it is with passwords and removals.
- A write whose admin is removed before its turn saves nothing, and gets 401. A rollout that has waited over 15 seconds may get 504 instead.

### Policies and versions
- A policy's markings and queues are separate lists, and nothing says which queue a class goes in.
- A policy names no class or queue twice. It may have no markings, classes may share a code, and a weight may be 0.
- Versions count from 1 at each site. Until the first, the site's routers get 404 `no_policy`.
- Every publish or rollback makes a new version, even if the content is the same as the current one's.
- A version's `published_at` is when it was saved, by the database's clock. A rollout's versions all have the rollout's.
- Bandwidth is freed when a smaller policy is published, without waiting for the site's routers to fetch it.
- Tenants, sites, versions and rollouts are never deleted, and a site's history has no quota. To retire a site, publish a policy that reserves 0, and revoke its keys.

### Copies and rollouts
- A copy's 409 `over_contract` has no `field`, and its other refusals of `copy_from` name that field. A negative number or another tenant's site gets the same 404 as a site that doesn't exist.
- In a rollout, a null `comment`, `if_version`, `policy`, `restore` or `expedited_kbps` counts as left out. A number that can't be a version is `stale` in `if_version`, and gets 404 in `restore`.
- A dry run doesn't use up its `Idempotency-Key`, so the real request may have the same one. It holds no bandwidth, and takes its turn like a write.

### People
- An account is either staff or an admin of one tenant.
- A tenant's admins get the same list of its admins as staff do, by name. Another tenant's admin gets 404, as for a tenant that doesn't exist.
- In that list, `invited_by` stays after the inviter is removed, and `inviter_left` is then true even if someone else takes the name. For an admin from an earlier build whose inviter was already gone, `invited_by` is left out and `inviter_left` is true.
- An invitation's code works once, within a week, for whoever holds it. Inviting the name again ends it, and so does removing the invitee or whoever last invited them. It then gets 403 `bad_code`.
- An unused staff invitation from an earlier build has no recorded inviter, so it ends when any owner is removed. If one was deleted by SQL before the upgrade, it ends at the upgrade.
- Staff who try to remove someone whom they may not, including themselves, get 403 `outranked`.
- Owners whom an earlier build added are in the order of `GET /accounts`, and before any that are added now.
- When `OWNER_NAME` is compared with earlier owners' names, only the case of A to Z is ignored. So `åse` is a new owner once `Åse` is removed.
- Someone who forgets their password is removed and invited again. If it's an owner, start the server with a new `OWNER_NAME`.
