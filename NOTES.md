# Notes

## Open questions
- **May staff lower a contract below what the tenant has reserved?** Here they can't, since that would break the first rule below, and the only cure would be to rewrite a tenant's policies behind its back. So a tenant that won't give bandwidth up blocks the cut.
- **Does a policy say which queue a class goes in?** The spec lists markings and queue weights, and nothing that joins them. Here they're two separate lists, and a router is taken to know which codes feed which of its queues.

## Rules that always hold
1. A tenant's expedited bandwidth, summed over its sites' current policies, never exceeds its contract.
2. Every marking uses a code from 0 to 63, and each policy's queue weights sum to exactly 100.
3. A router's key fetches only the current policy of its own site.
4. A site's version numbers only increase, and a published version never changes.
5. Rolling back publishes the earlier content as a new version.
6. Only the provider's staff set a contract, and only a tenant's own admins reach its sites, policies and keys.
