# Site Marking Policy Registry

An HTTP service on Postgres. Tenants publish a DSCP marking and queue policy for each of their sites, and each site's routers fetch it with their own keys.
