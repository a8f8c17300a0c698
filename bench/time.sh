#!/bin/bash
# Times a build on three searches of ten million runs. The checksum covers all that a search saves,
# so two builds that give the same answers print the same one.
# Usage: bench/time.sh PROGRAM [--fence] [postcard] [json] [records]
set -eu
program=$1
shift
fence=
if [ "${1:-}" = --fence ]; then fence=$1 && shift; fi
loads=$(dirname "$0")/../tmp/loads
[ -d "$loads" ] || python3 "$(dirname "$0")/make_loads.py" "$loads"

for name in ${@:-postcard json records}; do
  rm -rf "$loads/found"
  env time -q -o "$loads/cost" -f '%e s, %U s of CPU, %M KB' \
    "$program" find "$loads/$name.asm" "$loads/$name" $fence --out "$loads/found" \
    > /dev/null 2>&1 || true
  checksum=$(cd "$loads/found" && grep -ar '' . | LC_ALL=C sort | cksum)
  echo "$name: $(cat "$loads/cost"), $(grep '^tests' "$loads/found/report.txt"), checksum ${checksum% *}"
done
