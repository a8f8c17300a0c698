#!/bin/sh
# When the built program, $PROGRAM, refuses a path, it has to say what's wrong with it.
. "$(dirname "$0")/helpers.sh"
echo accept > parser.asm

# The command that's named $1 exited with $2. That has to be 2, and it has to have printed only the
# message $3.
expect_refusal() {
  [ "$2 $(cat printed)" = "2 burrow: $3" ] \
    || fail "$1: expected '$3', but got exit code $2: $(cat printed)"
}

# Runs the commands $1 to put something at --out, first before a search and then during one. The
# reason has to be $2, and everything has to be left as they made it.
expect_out_refused() {
  rm -rf expected && mkdir expected && (cd expected && eval "$1")
  for time in before during; do
    rm -rf place && mkdir place
    [ "$time" = during ] || (cd place && eval "$1")
    timeout --foreground --preserve-status --signal KILL 60 \
      "$PROGRAM" find parser.asm --runs 1000000000000 --out place/out > printed 2>&1 &
    if [ "$time" = during ]; then
      while [ -z "$(ls -A place)" ] && kill -0 $!; do sleep 0.05; done
      (cd place && eval "$1")
      sleep 1
      kill $!
    fi

    code=0
    wait $! || code=$?
    expect_refusal "$1, $time the search" "$code" "can't make place/out: $2"
    diff -r --no-dereference expected place
  done
}

expect_out_refused 'mkdir out && echo note > out/note' "it isn't empty"
expect_out_refused 'mkdir out && touch out/.hidden' "it isn't empty"
expect_out_refused 'mkdir -p out/inner' "it isn't empty"

# Emptying these wouldn't help.
expect_out_refused 'echo note > out' 'it already exists'
expect_out_refused 'mkdir -p full/inner && ln -s full out' 'it already exists'

leads_out="it's a link that leads out of the folder, but you can give its target as an argument"
mkdir -p inputs/inner elsewhere
echo private > outside
echo sample > inputs/inner/sample
ln -s ../../outside inputs/inner/onward

# Both commands have to refuse a folder with a link to $1, for the reason $2.
expect_link_refused() {
  ln -sfn "$1" inputs/link
  for command in 'run parser.asm inputs' 'find parser.asm inputs --runs 0 --out found'; do
    code=0
    "$PROGRAM" $command > printed 2>&1 || code=$?

    # Stet's runtime prints a note of its own when it denies a link.
    sed -i '/^A link that points outside its folder was denied/d' printed
    expect_refusal "$command, with a link to $1" "$code" "inputs/link: $2"
    [ ! -e found ]
  done
}

for target in ../outside "$PWD/outside" ../elsewhere .. ../missing inner/onward; do
  expect_link_refused "$target" "$leads_out"
done
expect_link_refused missing 'no such file or folder'

# The advice works, and a link that stays inside is followed.
ln -sfn inner/sample inputs/link
printed=$("$PROGRAM" run parser.asm inputs outside)
[ "$printed" = "$(printf 'inputs/link: accepted\noutside: accepted')" ]
