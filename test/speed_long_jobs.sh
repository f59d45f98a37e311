#!/bin/sh
# Times long jobs in pairs that send about as many messages, and so should take about as long.
set -eu
. "$(dirname "$0")/timing.sh"

for retries in "" "--retries 1"; do
  expect_as_quick "low ranks die" "-n 1024 --steps 600 $retries" \
    "$(crashes 1 512)" "$(crashes 512 1023)"
  expect_as_quick "every rank fails a check" "-n 4000 --steps 150 $retries" \
    "$(seq -f '--fail %g:1:mass' 0 3999)" "--fail 0:1:mass"
done

expect_as_quick "one rank fails in every step" "-n 128 --steps 5000" \
  "$(seq -f '--fail 17:%g:mass' 1 5000)" ""
expect_as_quick "a high rank dies" "-n 40000 --steps 20" "--crash 39999:60" "--crash 5:60"

# With every delay at one tick, reports arrive in order, which is the worst case for some searches.
lockstep="--work 1 --latency 1 --notice-delay 1"

# Whichever ranks die, and however lopsided that leaves the tree, a step costs what it would if as
# many had died from the top. Each draw is a block of low ranks, and some more above it. The block
# dies from its top, or in lockstep the orphans would send far more, to root after root.
for options in "" "--retries 1" "$lockstep" "$lockstep --retries 1"; do
  for lowest in 0 1; do
    draw 700 && last=$((300 + drawn))
    draw 40 && others=$drawn
    expect_as_quick "ranks $lowest-$last and $others others die" "-n 2048 --steps 300 $options" \
      "$(crashes $((last + 1)) 25 $((last + 25 * others)); crashes $last -1 $lowest)" \
      "$(crashes $((2047 - (last - lowest) - others)) 2047)"
  done
done

# A vote pays for no failure of another rank or another step, however they're spread. With retries
# they name a try that never comes, so that both runs make the same tries.
for spread in \
  "ranks=1 steps=30000 names=1" \
  "ranks=4 steps=30000 names=1" \
  "ranks=4 steps=1 names=4000" \
  "ranks=1 steps=1 names=4000"
do
  expect_as_quick "failures over $spread" "-n 4 --steps 99999" "$(drawn_failures $spread)" ""
  expect_as_quick "failures over $spread" "-n 4 --steps 99999 --retries 1" \
    "$(drawn_failures $spread tries=2-9)" ""
done

# Once everyone knows of some deaths, a large job runs as if there had been none. Each draw has a
# rank from each quarter, and the root dies too, so processes learn of them in different orders.
for retries in "" "--retries 1"; do
  victims=0
  for quarter in 0 1 2 3; do draw 10000 && victims="$victims $((10000 * quarter + drawn))"; done
  expect_as_quick "ranks $victims of a large job die" "-n 40000 --steps 20 $retries" \
    "$(printf ' --crash %s:60' $victims)" ""
done

exit $failed
