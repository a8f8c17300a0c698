#!/bin/bash
# Searches with --steps on the built program, $PROGRAM.
. "$(dirname "$0")/helpers.sh"

# timed_failures FOLDER ARGUMENTS...
# Does what find_failures does, and leaves the search's milliseconds of CPU in FOLDER.cpu.
timed_failures() {
  local TIMEFORMAT=%3U
  { time search 1 "$@"; } 2> cost
  echo $((10#$(tr -d . < cost))) > "$1.cpu"
  expect_run_repeats "$@"
}

# It finds the example's seven bugs in a third of the time. A busy machine gets three tries.
sed 's/^steps .*/steps 2000000/' "$examples/postcard.asm" > postcard.asm
for try in 1 2 3; do
  timed_failures whole postcard.asm "$examples/samples"
  timed_failures cut postcard.asm "$examples/samples" --steps 20000
  expect_line cut/report.txt 'failures: 7'
  [ $((3 * $(cat cut.cpu))) -gt "$(cat whole.cpu)" ] || break
  [ "$try" != 3 ] || fail "it used $(cat cut.cpu) ms with --steps, and $(cat whole.cpu) without"
done

# Few documents can be read in 100 steps, so here many inputs are cut off that would have ended.
# The cores make no difference, and a search that's stopped saves what `--runs` would.
for fence in '' --fence; do
  arguments=(postcard.asm "$examples/samples" $fence --steps 100)
  find_failures all-cores "${arguments[@]}" --runs 300000
  expect_same_on_one_core all-cores "${arguments[@]}" --runs 300000
  expect_ctrl_c_saves 2 "${arguments[@]}" all-cores/failures
done

# A document that needs nearly all of the parser's steps is kept, and its children, which are as
# slow, aren't taken for the hang.
cat > long.asm << 'END'
steps 10000000
next:
if r2 == r1 goto end
r3 = u8[r0 + r2]
r2 = r2 + 1
if r3 != '?' goto next
spin:
goto spin
end:
if r1 < 2400000 goto short
accept
short:
reject
END
head -c 2400000 /dev/zero > document
printf abc > note
find_failures large long.asm document note --steps 1000 --runs 4096
expect_line large/report.txt 'branches: 5 of 6'
[ "$(cat large/failures/*)" = '?' ]
cmp document "large/tests/$(ls large/tests | tail -1)"
