# Reviews

## 2027-01-07, at 3ee6e0d

I ran two copies of the built server on one Postgres 15, with the default settings, and tried:
- README.md's examples, odd values of `copy_from`, malformed changes, odd names and cursors, ETags, and bodies at each limit and a byte over.
- Strangers, other tenants' admins, staff and routers' keys on the tenant's routes. Removing an admin, logging them out or changing their password during an upload. Races between invitations, joins and removals.
- Repeats with an `Idempotency-Key`: at once, around a dry run, and after `kill -9` during a rollout and a copy.
- 600 racing publishes, rollbacks, copies, rollouts, undos and new contracts at four tenants.
- 10,000 copied sites, the largest rollout, and 1,000 writes at once, while timing another tenant's requests beside the last two.

I saw no lost data, no wrong policy, no contract exceeded and nothing shown to the wrong caller.

### Bugs, worst first

The first two use this *large rollout*. Acme publishes a policy with 2,400 markings at one site, and adds 999 copies of that site. Its admin then sends a rollout with `"expedited_kbps": 2` for all 1,000. That took about 20 s here. Beta is another tenant, with one site and a small policy.

1. **One tenant's admin can stall other tenants' routers, reads and writes, by logging out during a rollout.**
   - Input: Acme's admin sends the large rollout twice at once. A second later, they send 14 `POST /logout` at once with the same token. Meanwhile, at the same copy of the server, Beta publishes, reads `GET /tenants/:tenant`, and has its routers fetch.
   - Right answer: Beta is answered at once. NOTES.md says that other tenants don't wait for a tenant's writes, and routers fetch every few seconds. Without the logouts, Beta's reads and fetches took 0.01 s.
   - What it did: Beta's publish waited 30 s and got 503. Its read waited 30 s. A new key's first fetch waited 28 s, and a router that was already polling waited 8 s.
   - With one rollout and 14 to 30 logouts, Beta's reads and publishes waited 17 to 23 s in all four runs, and its polling router waited about 10 s in two. One logout does no harm. Staff sending `DELETE /accounts/:id` for that admin 16 times also held up Beta's reads and publishes, for 21 s.
2. **A rollout by itself holds up every other tenant's publishes and new sites.**
   - Input: the large rollout, once, while other tenants each publish a small policy every 0.1 s.
   - Right answer: those take their usual few hundredths of a second. NOTES.md says "A tenant's writes take turns, and other tenants don't wait for them".
   - What it did: in every run, one of Beta's publishes waited 3 to 5 s, and then got 201. So did adding a site, and so did the publishes of eight other tenants at the other copy of the server. It isn't just load: Postgres showed a commit waiting for another transaction's lock, while reads, fetches, new tenants and new contracts all took under 0.1 s. Beside a rollout of 1,000 ordinary policies, the longest publish took only 0.2 s.
3. **A few invisible characters are allowed in names.** This one is minor.
   - Input: a policy that marks `voice` 46, and `voice` followed by U+1D159 (null notehead) 0. The same goes for U+16FE4 (Khitan filler) and U+13441 (hieroglyph full blank). Each is blank in a font that has it.
   - Right answer: 400, as for U+200B, U+2800 and U+3164. NOTES.md allows nothing invisible but joiners.
   - What it did: 201. A site's name may have them too.

### Gaps for the owner to decide

README.md or NOTES.md names each of these. I tried them, and each could hurt someone.
- **Staff can act as a tenant, and leave no name behind.** One invited an alias as an admin, used its code, published, made a router's key, and removed the alias. The tenant's list of admins then showed nothing, so README.md's check for `inviter_left` misses it. The history and the key have only an id that no route can put a name to.
- **A removed person's router keys keep working.** That key still fetched after the member of staff was removed too. An alias that isn't removed can still publish after its inviter has gone.
- **A tenant can block a cut in its contract.** Staff get 409 `below_reserved`, and have no route that lowers a reservation.
- **The routers together can be over the contract.** After a rollout moved a whole contract from one site to another, the second's router got it while the first's hadn't yet fetched its 0.
- **History has no quota.** Each large rollout, a request of about 50 KB, adds 17 MB that can't be deleted.
- **The owner who is being replaced can take the next one's name first,** by inviting it. The server then starts, and adds no owner. And once `Åse` is removed, starting with `OWNER_NAME=åse` adds an owner.
- **Postgres doesn't check a policy's names.** After I saved an empty class by SQL, that site's router got 500.

Neither page names these:
- **`?dry_run=true` in the URL is ignored,** so the rollout or undo is really published. A misspelt `dry_run` in the body gets 400.
- **An `Idempotency-Key` is only saved for a day.** The library's guide says that a later retry runs again.
- **Seven busy tenants hold up the rest.** With two rollouts of 300 large policies each, Beta's reads waited 9 s. With six tenants, they didn't wait.
