#!/bin/sh
# Runs the check that's too slow for `stet test --scripts`, on a new build with no data.
set -eu
cd "$(dirname "$0")/.."
stet build
stet build slow/replace_ledger.stet --dev -o tmp/replace_ledger

export PROGRAM="$PWD/tmp/main" PORT="${PORT:-8099}" DATA="$(mktemp -d)"
trap 'rm -rf "$DATA"' EXIT
URL="http://127.0.0.1:$PORT" tmp/replace_ledger
echo passed
