# Notes

## Rules that always hold
1. A tenant's expedited bandwidth, summed over its sites' current policies, never exceeds its contract.
2. Every marking uses a code from 0 to 63, and each policy's queue weights sum to exactly 100.
3. A router's key fetches only the current policy of its own site.
4. A site's version numbers only increase, and a published version never changes.
5. Rolling back publishes the earlier content as a new version.
6. Only the provider's staff set a contract, and only a tenant's own admins reach its sites, policies, rollouts and keys.
7. No reply to a tenant depends on other tenants' data.
8. The newest owner can't be removed, so there is always an owner.
9. A removed person's password, sessions and unused invitations let nobody in.
10. A tenant's admins see every account that can publish for it, and no other tenant's admins.
11. A rollout gives every one of its sites exactly one new version, at one instant, or changes nothing, even in a crash or a race.
12. A rollout never replaces a version other than the one that `if_version` names, and an undo never replaces later work.
13. No rollout or undo takes a tenant over its contract. Only the total afterwards counts.
14. A tenant's rollouts are numbered from 1 without gaps, and never change. A dry run saves nothing.
15. A copy of a site starts with exactly the policy that its `copied_from` names.
16. Copying changes nothing at the site that's copied, and a later change to either leaves the other alone.
17. A refused request adds no site.
18. A write with a query in its URL changes nothing.
19. A write whose connection closed while it was waiting is never saved.
20. One tenant's rollout holds up no other tenant's routers, reads or writes, whoever logs out, changes their password or is removed meanwhile.

## Other rules
- Bandwidth is a whole number of kilobits a second, from 0 to 10^12.
- Staff can't lower a contract below what the tenant has reserved.
- A policy's markings and queues are separate lists, and nothing says which queue a class goes in.
- A policy names no class or queue twice. It may have no markings, classes may share a code, and a weight may be 0.
- The name of a tenant, site, class or queue, and a key's label, has 1 to 64 printable characters, with no space at either end. The only whitespace is the plain space, and nothing invisible is allowed but the joiners inside Persian and Indic words. Saved names that break this rule are still shown, fetched, restored and copied.
- Names are compared by their exact characters, so those that differ in case, or in how an accent was typed, are different.
- Tenants' names are unique, and so are the names of one tenant's sites.
- A new tenant's or site's id is a random number below 2^53. Those that were added when ids came from a counter keep theirs. Both are listed oldest first.
- A tenant may have 10,000 sites, a site 1,000 keys, and a request's body 64 KiB. A new rollout's may be 1 MiB, but not an undo's.
- A tenant's writes take turns, and other tenants don't wait for them. One that gets no turn in 25 seconds is refused with 503 `busy`, and can be sent again.
- An admin's logout, new password or removal waits for any write of theirs that has its turn, and gets 503 if that takes too long. For staff it waits only half a second, so it gets 503 while they have a write waiting behind a long rollout. A 503 changes nothing, and the request can be sent again. At each copy of the server, only two of a tenant's admins are logged out at once, and others wait behind them. So it is with passwords and removals.
- Hanging up can abandon any write, even a logout or a removal. A client that closes only its sending side counts as having hung up.
- A rollout or an undo may take 2 minutes, and any other request 30 seconds.
- Only this server publishes policies, and no other program may write to its tables.
- Versions count from 1 at each site. Until the first, the site shows version 0, reserves nothing, and its routers get 404 `no_policy`.
- A version's `published_at` is when it was saved, by the database's clock. A rollout's versions all have the rollout's.
- `/healthz` says that the server is up, even while its database isn't.
- Every publish or rollback makes a new version, even if the content is the same as the current one's.
- A rollback has to fit the contract as it is now.
- A copy reserves its bandwidth on top of the other site's, so it has to fit the contract too. Otherwise it gets 409 `over_contract` with no `field`, as a publish does.
- Another tenant's site in `copy_from` gets the same 404 as one that doesn't exist. So does a negative number, but one that has a decimal point or doesn't fit in 64 bits gets 400.
- A rollout's `comment` follows the rule for names, with 1 to 200 characters.
- A policy of over 64 KiB gets its rollout a 413 before any 400. Spaces between its values, and escapes that JSON doesn't need, aren't counted.
- In a rollout, a null `comment`, `if_version`, `policy`, `restore` or `expedited_kbps` counts as left out. A number that can't be a version is `stale` in `if_version`, and gets 404 in `restore`.
- A dry run doesn't use up its `Idempotency-Key`, so the real request may have the same one. It holds no bandwidth, and takes its turn like a write.
- Bandwidth is freed when a smaller policy is published, without waiting for the site's routers to fetch it.
- Tenants, sites, versions and rollouts are never deleted, and a site's history has no quota. To retire a site, publish a policy that reserves 0, and revoke its keys.
- An account is either staff or an admin of one tenant. Staff see a tenant's contract, total reservation and admins, but not its sites or policies.
- Only staff invite and remove admins. Whoever has joined keeps working until they're removed, even if their inviter is.
- A tenant's admins get the same list of its admins as staff do, by name. Another tenant's admin gets 404, as for a tenant that doesn't exist.
- In that list, `invited_by` stays after the inviter is removed, and `inviter_left` is then true even if someone else takes the name. For an admin from an earlier build whose inviter was already gone, `invited_by` is left out and `inviter_left` is true.
- An invitation's code works once, within a week, for whoever holds it. Inviting the name again ends it, and so does removing the invitee or whoever last invited them. It then gets 403 `bad_code`.
- An unused staff invitation from an earlier build has no recorded inviter, so it ends when any owner is removed. If one was deleted by SQL before the upgrade, it ends at the upgrade.
- Staff can remove admins, and an owner can also remove staff and any owner who was added before them. Anything else that staff try, including removing themselves, gets 403 `outranked`.
- Owners whom an earlier build added are in the order of `GET /accounts`, and before any that are added now.
- A name that has been an `OWNER_NAME`, or that an account has, adds no owner. So a removed owner doesn't come back. Only the case of A to Z is ignored in that, so `åse` is a new owner once `Åse` is removed.
- Someone who forgets their password is removed and invited again. If it's an owner, start the server with a new `OWNER_NAME`.
- A router's key works until it's revoked, even if the admin who made it is removed.
