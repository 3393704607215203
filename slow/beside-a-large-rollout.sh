#!/bin/sh
# Runs test/beside-a-rollout.py at full size, where other tenants have to be answered within a
# second. It takes about a minute, and needs an idle machine. Run `stet build` first.
set -eu
top=$(cd "$(dirname "$0")/.." && pwd)
scratch=$(mktemp -d)
trap 'rm -rf "$scratch"' EXIT
cd "$scratch"
FULL_SIZE=1 PORT=${PORT:-18400} PROGRAM=$top/tmp/main DATA=$scratch/data \
  "$top/kit/bin/with-database" python3 "$top/test/beside-a-rollout.py"
