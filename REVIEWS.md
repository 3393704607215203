# Reviews

## 2027-01-07, at 3ee6e0d

I ran two copies of the built server on one Postgres 15, with the default settings, and tried:
- README.md's examples, odd values of `copy_from`, malformed changes, odd names and cursors, ETags, and bodies at each limit and a byte over.
- Strangers, other tenants' admins, staff and routers' keys on the tenant's routes. Removing an admin, logging them out or changing their password during an upload. Races between invitations, joins and removals.
- Repeats with an `Idempotency-Key`: at once, around a dry run, and after `kill -9` during a rollout and a copy.
- 600 racing publishes, rollbacks, copies, rollouts, undos and new contracts at four tenants.
- 10,000 copied sites, the largest rollout, and 1,000 writes at once, while timing another tenant's requests beside the last two.

I saw no lost data, no wrong policy, no contract exceeded and nothing shown to the wrong caller.

### Bugs, worst first

The first two use this *large rollout*. Acme publishes a policy with 2,400 markings at one site, and adds 999 copies of that site. Its admin then sends a rollout with `"expedited_kbps": 2` for all 1,000. That took about 20 s here. Beta is another tenant, with one site and a small policy.

1. **One tenant's admin can stall other tenants' routers, reads and writes, by logging out during a rollout.**
   - Input: Acme's admin sends the large rollout twice at once. A second later, they send 14 `POST /logout` at once with the same token. Meanwhile, at the same copy of the server, Beta publishes, reads `GET /tenants/:tenant`, and has its routers fetch.
   - Right answer: Beta is answered at once. NOTES.md says that other tenants don't wait for a tenant's writes, and routers fetch every few seconds. Without the logouts, Beta's reads and fetches took 0.01 s.
   - What it did: Beta's publish waited 30 s and got 503. Its read waited 30 s. A new key's first fetch waited 28 s, and a router that was already polling waited 8 s.
   - With one rollout and 14 to 30 logouts, Beta's reads and publishes waited 17 to 23 s in all four runs, and its polling router waited about 10 s in two. One logout does no harm. Staff sending `DELETE /accounts/:id` for that admin 16 times also held up Beta's reads and publishes, for 21 s.
2. **A rollout by itself holds up every other tenant's publishes and new sites.**
   - Input: the large rollout, once, while other tenants each publish a small policy every 0.1 s.
   - Right answer: those take their usual few hundredths of a second. NOTES.md says "A tenant's writes take turns, and other tenants don't wait for them".
   - What it did: in every run, one of Beta's publishes waited 3 to 5 s, and then got 201. So did adding a site, and so did the publishes of eight other tenants at the other copy of the server. It isn't just load: Postgres showed a commit waiting for another transaction's lock, while reads, fetches, new tenants and new contracts all took under 0.1 s. Beside a rollout of 1,000 ordinary policies, the longest publish took only 0.2 s.
3. **A few invisible characters are allowed in names.** This one is minor.
   - Input: a policy that marks `voice` 46, and `voice` followed by U+1D159 (null notehead) 0. The same goes for U+16FE4 (Khitan filler) and U+13441 (hieroglyph full blank). Each is blank in a font that has it.
   - Right answer: 400, as for U+200B, U+2800 and U+3164. NOTES.md allows nothing invisible but joiners.
   - What it did: 201. A site's name may have them too.

### Gaps for the owner to decide

README.md or NOTES.md names each of these. I tried them, and each could hurt someone.
- **Staff can act as a tenant, and leave no name behind.** One invited an alias as an admin, used its code, published, made a router's key, and removed the alias. The tenant's list of admins then showed nothing, so README.md's check for `inviter_left` misses it. The history and the key have only an id that no route can put a name to.
- **A removed person's router keys keep working.** That key still fetched after the member of staff was removed too. An alias that isn't removed can still publish after its inviter has gone.
- **A tenant can block a cut in its contract.** Staff get 409 `below_reserved`, and have no route that lowers a reservation.
- **The routers together can be over the contract.** After a rollout moved a whole contract from one site to another, the second's router got it while the first's hadn't yet fetched its 0.
- **History has no quota.** Each large rollout, a request of about 50 KB, adds 17 MB that can't be deleted.
- **The owner who is being replaced can take the next one's name first,** by inviting it. The server then starts, and adds no owner. And once `Åse` is removed, starting with `OWNER_NAME=åse` adds an owner.
- **Postgres doesn't check a policy's names.** After I saved an empty class by SQL, that site's router got 500.

Neither page names these:
- **`?dry_run=true` in the URL is ignored,** so the rollout or undo is really published. A misspelt `dry_run` in the body gets 400.
- **An `Idempotency-Key` is only saved for a day.** The library's guide says that a later retry runs again.
- **Seven busy tenants hold up the rest.** With two rollouts of 300 large policies each, Beta's reads waited 9 s. With six tenants, they didn't wait.

## 2027-01-07, a second review, at d082350

The code is the same as above, so those bugs are still open. I ran one or two copies of the built server on Postgres 15, and looked where that review hadn't:
- A database that refuses connections, goes silent, is 40 ms away, or has its connections cut around commits during 400 retried writes. Freezing a copy of the server during a rollout, and sending it SIGTERM.
- Upgrades from four earlier builds, with their sessions, keys, ETags, invitations and repeats. The last two kept serving meanwhile. Restoring a backup, and an `OWNER_NAME` that's taken or has too short a password.
- 5,000 routers polling through 50 rollouts, with each of their 119,000 replies checked. A history of 330,000 versions, five tenants' rollouts at once, 1,000 policies of 2,615 queues, 1,000 keys at a site, and paging while sites are added.
- 2,000 connections at once that fetch, don't read, stall an upload, make keys, or guess keys or passwords.
- Removing an admin who keeps writing, or the person who invited them. Duplicate, deep and huge JSON, other content types, and names in several scripts.

I saw no lost data, no wrong policy, no contract exceeded and nothing shown to the wrong caller.

### Bugs, worst first

1. **Removing an owner or a member of staff during one tenant's rollout stalls other tenants until it ends.** This is like the first bug above, but nobody repeats a request, and the person who's removed isn't the one who's writing.
   - Input: `owner` invited the admins of 20 small tenants, and then Acme's. A later owner, `olga`, invited Zed's. Acme's admin sends the *large rollout* once. A second later, `olga` sends one `DELETE /accounts/:id` for `owner`, as README.md says to. Each small tenant then publishes once. At the same copy of the server, Zed then logs in, reads, publishes, and has a new key fetch.
   - Right answer: the other tenants are answered at once, since NOTES.md says that they don't wait for a tenant's writes. Beside the same rollout without the removal, each took 0.13 s or less.
   - What it did: in both runs, all 20 publishes waited 14 to 15 s, and all four of Zed's requests waited 14 s, its router's too. They then succeeded.
   - It also happens with just two tenants, whose admins one member of staff invited, Beta's first. Removing that person held Beta's publish for 14 s, even at the other copy. Beside a rollout of 1,000 ordinary policies, it waited only 0.3 s.
2. **A `copy_from` with a decimal point works for some sites, and not for others.** This one is minor.
   - Input: `{"name": "n0", "copy_from": 247944334560115.0}`, where that's the id of a site with a policy. A client that holds numbers as floats could send it.
   - Right answer: 400. NOTES.md says that one "that has a decimal point" gets that.
   - What it did: 201, with a copy. Of 100 sites, the 8 whose random ids had 15 digits got 201, and the 92 with 16 digits got 400. `1.0` gets 404.

### Gaps for the owner to decide

Neither README.md nor NOTES.md names these:
- **A stolen session can block the password change that would end it.** With a token of the owner's, I sent `POST /password` a wrong `old_password` ten times a second. For three minutes, all 18 of the real owner's tries got 429, as did one from a fresh login at another address. The stolen token still set a contract, and nobody can remove the newest owner without starting the server with another.
- **A publish whose client has given up can replace a later one.** During the large rollout, with another write waiting, an admin published 111 kbps and hung up after 5 s. They then published 222 kbps at the other copy, which got 201 as version 1. In both runs, the abandoned 111 then became version 2. Only a rollout has `if_version` to prevent that, and a publish ignores `If-Match`.
- **Restoring a backup brings back revoked keys and removed admins, and reuses version numbers.** A router that had version 30 was sent 27, and the next publish was a second version 28. The server warns to repeat the later deletions, but its log shows a revocation as `on - - -`, without the tenant, site or key. README.md says nothing about backups.
- **An account's 20 later logins end a session that's still in use.** That would hit scripts that share an account.

NOTES.md names these:
- **Revoking a leaked key waits in line with the tenant's writes.** Behind three large rollouts, it got 503 after 30 s, and the key still fetched.
- **One policy can mark `vidéo` both 34 and 0,** if the accent is typed in two ways.
- **`/healthz` gives 200 at a copy that can't reach the database,** so a load balancer would keep sending it routers. They got 503, after 30 s if the database was silent.
