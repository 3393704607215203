#!/bin/sh
# Runs test/two-copies.py with the largest rollout that there can be: 1,000 sites, each with a
# policy of 64 KiB. Run `stet build` first.
set -eu
top=$(cd "$(dirname "$0")/.." && pwd)
scratch=$(mktemp -d)
trap 'rm -rf "$scratch"' EXIT
cd "$scratch"
LARGE_SITES=1000 PORT=${PORT:-18400} PROGRAM=$top/tmp/main DATA=$scratch/data \
  "$top/kit/bin/with-database" python3 "$top/test/two-copies.py"
