#!/bin/sh
# slow/run slow/NAME.py: runs one of these scripts on tmp/main, with a database of its own. Each takes
# minutes, so the gate doesn't.
set -eu
data=$(mktemp -d)
trap 'rm -r "$data"' EXIT
DATABASE_URL= DATA=$data PORT=${PORT:-8090} PROGRAM=${PROGRAM:-tmp/main} PYTHONPATH=test \
  kit/bin/with-database "$1"
