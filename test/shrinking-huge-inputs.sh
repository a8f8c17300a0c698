#!/bin/sh
# Has the built program, $PROGRAM, shrink a sample of 300 MB, for parsers that take only a few
# steps. Each needs a second or two, but would need far more if every try copied the whole sample.
set -eu
head -c 300000000 /dev/zero > sample
is_passing=true

# The parser rejects an input if the condition holds. This many bytes have to be left of the sample,
# both as a test and as a failure.
expect_shrunk() {
  for last in 'accept' 'return'; do
    printf 'if %s goto bad\n%s\nbad:\nreject\n' "$1" "$last" > parser.asm
    rm -rf found
    code=0
    (ulimit -t 15 && exec "$PROGRAM" find parser.asm sample --runs 0 --out found > out) || code=$?
    case "$last $code" in
      'accept 0') size=$(wc -c < found/tests/0001) ;;
      'return 1') size=$(wc -c < found/failures/line-2-bad-return) ;;
      *) size="exit code $code" ;;
    esac

    [ "$size" = "$2" ] || { echo "$1, $last: expected $2 bytes, but got $size"; is_passing=false; }
  done
}

expect_shrunk 'r1 != 300000000' 300000000
expect_shrunk 'r1 < 150000000' 150000000
$is_passing
