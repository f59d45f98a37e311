# Reviews

## 2027-01-08, at c139f61
Two bugs, neither in what the survivors agree on.

### Bugs, worst first
**1. Output is lost without warning if the job runs out of time or gives up.**

    tmp/main -n 3 --time-limit 0 > /dev/full              # exits with 4, and says nothing
    tmp/main -n 3 --retries 0 --fail 0:1:a > /dev/full    # exits with 3, and says nothing

Both should exit with 101, which README.md promises "if its output can't be written". That's what
`tmp/main -n 3 > /dev/full` does, with a message on standard error. As it is, a batch script on a
full disk sees a clean stop, though the results and the step to resume at are gone. It's the same
with 200 KB of output (`-n 3 --steps 100000 --time-limit 100000`).

**2. After a block of low ranks dies, a long job takes minutes where seconds would do.**

    tmp/main -n 4096 --steps 2000 $(seq -f '--crash %g:60' 1 2048)       # 152 s, 8,195,351 messages
    tmp/main -n 4096 --steps 2000 $(seq -f '--crash %g:60' 2048 4095)    # 4 s, 8,190,048 messages

The two should take about as long, since they have as many processes, crashes and steps, and nearly
as many messages. README.md only warns of root after root dying. Here the root lives, and every
crash is in step 1. Losing a quarter of 10,000 processes in a job of 500 steps took 68 s for ranks
0-2499, and 11 s for 7500-9999. (Three runs shared four cores.)

### For the owner to decide
README.md, NOTES.md or a ticket allows each of these, but it could hurt a user.

- **A job can end well past its limit.** `--steps 20 --time-limit 133` ends at tick 434, and makes
  step 2 although step 1 is only "done at tick 226". The ticket's job ran over by 90 to 301 ticks
  in 25 runs. A slow notice adds more: `-n 3 --steps 5 --time-limit 100 --crash 0:95
  --notice-delay 10000` ends at tick 906.
- **A huge `--steps`, to fill a slot, all but turns random crashes off.** `--time-limit 5000
  --random-crashes 10 --retries 2` loses 9 processes and keeps 18 steps with `--steps 20`. With
  `--steps 4294967295` it loses none and keeps 26, with no word of the crashes that were left out.
- **Crashes long after a clean stop can erase the results.** `-n 3 --steps 5 --time-limit 100` stops
  at tick 149. Add `--crash 0:9999 --crash 1:9999 --crash 2:9999`, and it exits with 1 and prints no
  try and no step to resume at.
- **A step can be kept though a process died before hearing the result.** In `-n 7 --retries 1
  --time-limit 0 --crash 6:3 --work 1 --latency 1 --notice-delay 1`, rank 6 votes and dies. The
  summary mentions it, but keeps step 1 and says to resume at step 2.
- **Without `--retries`, resuming skips a discarded step.** `-n 3 --fail 1:1:a --time-limit 0`
  discards step 1, and says to resume at step 2.
- **A try that only the dead began may be dropped,** though `--help` says that one under way "is
  always finished". In `-n 3 --steps 2 --work 1 --latency 5 --notice-delay 1 --seed 3380
  --random-crashes 2 --time-limit 7 --trace`, rank 1 votes in step 2 at tick 5 and dies. The
  survivor stops after step 1. No step is lost.

### What was tried
- 30,000 traced runs of 1 to 130 processes, against a separate checker written from SPEC.md and the
  tickets. They mixed dying roots, repeated and random crashes, retries, odd check names, uneven
  delays, and limits on and beside the tick of a return. Agreement, flags, casualties, the order of
  tries, the summary and the exit code were right in all. Each matched its run without `--trace`,
  and until time was up its run without a limit. Message depth was read, but not recomputed.
- Malformed, repeated and extreme options, README.md's examples, a full disk and closed output.
- Up to 100,000 processes, 5,000 crashes, 5,000 failed checks or a million steps. README.md's times
  and sizes held for 10,000 processes and for 5,000 tries.

## 2027-01-09, at 390d7b9
One new bug, which is only in speed. No wrong answer was found. The code hasn't changed since the
review above, so its two bugs are still open.

### Bugs, worst first
**1. If many checks fail, a long job takes minutes where seconds would do.**

    tmp/main -n 10000 --steps 2000 $(seq -f '--fail %g:1:mass' 0 9999)    # 132 s
    tmp/main -n 10000 --steps 2000 --fail 0:1:mass                        # 16 s

The two should take about as long. They print exactly the same bytes, send the same 39,996,000
messages, and have no failure after step 1. In the first, every process fails one check once, as it
would if a global sum went wrong. README.md warns of crashes slowing a run, but not of failed checks.

It's the same if one process fails in every step, which takes a `--fail` for each. `-n 4096 --steps
5000 $(seq -f '--fail 17:%g:mass' 1 5000)` took 74 s and 100 s in two runs, against 22 s and 23 s
with no failure.

### For the owner to decide
README.md, NOTES.md or a ticket allows each of these, but it could hurt a user.

- **A run that's killed, or runs out of memory, prints none of the tries that it finished.**
  `--retries 4294967295 --fail 9:2:cfl:all` keeps step 1, and then redoes step 2 until memory is
  gone. Held to 2 GB, it exited with 102 after a minute, with nothing on standard output.
  `--steps 4294967295 --time-limit 4294967295`, ended by SIGTERM after 10 s, printed nothing either.
- **The survivors can give up over a check that only a listed casualty failed,** though a redo would
  pass. `-n 7 --retries 0 --fail 6:1:mass --crash 6:20 --seed 6` lists rank 6 and gives up on step 1.
  With `--seed 2` the flag dies with rank 6, and all three steps are kept.
- **Only the trace shows that a dead process returned another result.** In `-n 3 --steps 1 --crash
  0:3 --work 1 --latency 1 --notice-delay 1 --seed 4`, the root returns a clean result and dies, and
  the survivors discard the step. A real model may have saved that step by then.
- **In a large job, the rank that dies sets the cost of every later step.** `-n 100000 --steps 100`
  takes 34 s and 263 MB with `--crash 5:60`, and 122 s and 1.7 GB with `--crash 99999:60`. README.md
  warns of that much memory, but not that one crash can make a run four times as slow.

### What was tried
- 270,000 traced runs of 1 to 33 processes, with dying roots, random crashes, retries, time limits
  and delays of up to 4,294,967,295 ticks. A separate script replayed each trace and worked out every
  send. Message depth, each "done at" tick and the message count were right in all. Every vote,
  message and notice came within its option's limit, every survivor was told of every crash once,
  and 50.1% of dead senders' messages were lost. The script follows the program's own rules for
  sending, so it checks the measuring and the network, and not those rules.
- The tickets' promise that a run without the new option prints as before. Traces, summaries and exit
  codes matched the build from before `--time-limit` (434cb9b) in 189,000 runs, and the one from
  before `--retries` (c80c464) in 94,000.
- Large options together, each run timed alone: many failures or random crashes in a long job, 10,000
  different check names, a 390 MB trace, and a million processes.
- Running out of memory at the start and midway (both exit with 102), negative and extreme seeds,
  names that aren't ASCII or UTF-8, and a trace that shares a file with standard error.
