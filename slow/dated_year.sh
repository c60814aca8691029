#!/bin/sh
# Runs test/dated_year.py with 8,000 invoices, on a new development database. It takes over a minute.
set -eu
cd "$(dirname "$0")/.."
stet build
project=$PWD
work=$(mktemp -d)
trap 'rm -rf "$work"' EXIT
cd "$work"
export PORT="${PORT:-8099}"
unset DATABASE_URL
DATA="$work/data" PROGRAM="$project/tmp/main" URL="http://127.0.0.1:$PORT" \
  "$project/kit/bin/with-database" "$project/test/dated_year.py" 8000
