#!/bin/sh
# Runs the built program, $PROGRAM, on a parser whose map has two blocks in some regions, and whose
# traces overflow their shelf. What it saves mustn't change by accident, or with the cores.
. "$(dirname "$0")/helpers.sh"

# Goes to the code for one of the kinds from $1 up to $2, by halving.
dispatch() {
  if [ $(($2 - $1)) = 1 ]; then
    echo "goto kind$1"
    return
  fi

  echo "if r4 >= $((($1 + $2) / 2)) goto from$((($1 + $2) / 2))"
  dispatch "$1" $((($1 + $2) / 2))
  echo "from$((($1 + $2) / 2)):"
  dispatch $((($1 + $2) / 2)) "$2"
}

# A record has a two-byte kind and a byte, which is compared with that kind's last one. Filling the
# table first puts about 50 KB of patches in every trace.
{
  printf 'buffer table 32768\nfill:\nu8[table + r2] = 100\nr2 = r2 + 8\nif r2 < 32768 goto fill\n'
  printf 'next:\nif r1 < 3 goto done\nr4 = u16[r0]\nr4 = r4 %% 1500\nr5 = u8[r0 + 2]\n'
  printf 'r0 = r0 + 3\nr1 = r1 - 3\nr6 = r4 * 16\nr7 = u8[table + r6]\nu8[table + r6] = r5\n'
  dispatch 0 1500
  for kind in $(seq 0 1499); do
    printf 'kind%s:\nif r5 > 200 goto bad\nif r5 < r7 goto next\ngoto next\n' "$kind"
  done
  printf 'done:\naccept\nbad:\nreject\n'
} > records.asm

search 0 all-cores records.asm --runs 100000
checksum=$(cd all-cores && cat tests/* report.txt | cksum)
[ "$checksum" = '2590025357 111532' ] || fail "got $checksum: $(head -4 out)"
expect_same_on_one_core all-cores records.asm --runs 100000
