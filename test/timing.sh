# Helpers for the speed_ scripts, which time pairs of runs of the built program, $PROGRAM.

# Takes the program's arguments, and prints its user and system time together, in milliseconds.
# The program's output is left in the file `out`.
cpu_ms() (
  "$PROGRAM" "$@" > out
  times > spent
  awk -F '[ms ]' 'END { printf "%d\n", 60000 * ($1 + $4) + 1000 * ($2 + $5) }' spent
)

# Takes a name, the options that both runs share, and each run's own. The first may take at most
# twice as long as the second. A busy machine can slow any one run, so the pair gets three chances.
# A pair that's too slow sets `failed`, so that a script can go on to its other pairs.
failed=0
expect_as_quick() {
  for _ in 1 2 3; do
    first=$(cpu_ms $2 $3)
    second=$(cpu_ms $2 $4)
    echo "$1 ($2): $first ms against $second ms"
    if [ "$first" -le $((2 * second)) ]; then return; fi
  done

  echo "too slow: $1"
  failed=1
}

# Sets `drawn` to a number below the given one. The numbers are the same on every machine.
seed=1
draw() {
  seed=$(((seed * 1103515245 + 12345) % 2147483648))
  drawn=$((seed / 65536 % $1))
}

# Prints options that kill some ranks in the first step. Takes the ranks as seq does.
crashes() { seq -f '--crash %g:60' "$@"; }

# Prints options for 4,000 failed checks. Takes how many ranks, steps and names to draw from, and
# optionally the tries to fail in, as in `drawn_failures ranks=4 steps=10 names=1 tries=2-9`.
drawn_failures() (
  export tries= "$@"
  for _ in $(seq 4000); do
    draw "$ranks" && rank=$drawn
    draw "$steps" && step=$((1 + drawn))
    draw "$names" && echo "--fail $rank:$step:check$drawn${tries:+:$tries}"
  done
)
