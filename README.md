# Survivors Agree to Continue

`survivors` simulates thousands of a climate model's processes as they agree on whether to keep each
time step, while some of them die. Failed checks are combined up a binary tree, and the root's
decision comes back down. An orphan attaches to its nearest living ancestor. If the root dies, the
lowest living rank takes over, and adopts an earlier decision if any survivor has one.

## Running it

    stet build    # writes tmp/main

Here rank 17 fails a check in step 1. During step 2 the root dies, and so does its replacement.

    $ tmp/main -n 4096 --steps 2 --fail 17:1:mass --crash 0:280 --crash 1:300 --crash 2048:250
    step 1: discard (1 failed check)
      failed checks: mass
      casualties:    none
      message depth: 24, done at tick 226
    step 2: discard (3 new casualties)
      failed checks: none
      casualties:    0-1 2048
      message depth: 22, done at tick 412
    4093 of 4096 survived and agreed, with 16,379 messages

Message depth is the longest chain of messages that led a process to return from the vote.

    tmp/main -n 10000 --steps 10 --random-crashes 1000    # takes about 2 s and 50 MB
    tmp/main -n 7 --steps 1 --crash 0:60 --trace          # shows each vote, notice and message
    tmp/main --help                                       # lists the delays and the seed too

It exits with 0 if the survivors got through every step, 1 if everyone crashed, 2 for a bad command
line, 3 if the survivors gave up, and 4 if they ran out of time. However the job ended, if any of
its standard output can't be written it says so and exits with 101 (or quietly with 141, for a
closed pipe). If memory runs out it exits with 102, unless the system kills it first.

A try takes about as long whichever ranks died before it, and whichever checks fail in other steps.
Each try's result is held until the run ends: 5,000 tries of 4,096 processes take 20 s and 600 MB,
and 100 tries of 100,000 take 30 s and 270 MB. A step that's redone costs a whole try each time.

- While news of a crash spreads, each process keeps its own bit for every rank up to the highest
  casualty. So 100,000 processes need 1.3 GB if rank 99,999 dies, and can need 3 GB if more do.
- Every crash is told to every process, so time and memory also grow with processes times crashes.
- A run is slower still if root after root dies while the orphans report to each in turn. With
  4,096 processes that can take 10 s.
- A vote goes over every `--fail` for its own rank and step. Naming 50,000 tries of one step one by
  one, and not as a range, takes 7 s.

## Redoing a discarded step
By default the survivors discard a step and carry on. With `--retries N` they do it again, and each
try is a whole vote. A try that's only discarded for new casualties is always redone. One with a
failed check uses one of its step's N retries, and if none is left the survivors give up.

`--fail 17:1:mass` fails in try 1 only. With `--retries`, a fourth part names the tries instead, as
in `17:1:mass:2`, `17:1:mass:1-3` or `17:1:mass:all`.

    $ tmp/main -n 4096 --steps 2 --retries 0 --fail 9:2:cfl:all --crash 0:60
    step 1 try 1: discard (1 new casualty)
      failed checks: none
      casualties:    0
      message depth: 22, done at tick 215
    step 1 try 2: keep
      failed checks: none
      casualties:    0
      message depth: 22, done at tick 413
    step 2 try 1: discard (1 failed check)
      failed checks: cfl
      casualties:    0
      message depth: 22, done at tick 610
    4095 of 4096 survived and agreed, with 24,564 messages
    steps kept: 1 of 2, tries: 3, ticks lost: 412 of 610
    gave up on step 2: cfl

A try lasts from the end of the one before to its own "done at" tick, and ticks lost adds up the
discarded ones. A random crash belongs to a step, so it doesn't happen if nobody begins that step.

## Stopping at a time limit
With `--time-limit TICK`, time is up from the start of that tick. The job finishes the try that's
under way, unless only the dead began it, and begins no other. The first try is always made. If the
job had another try to make, the last line names that try's step, and the exit code is 4.

    $ tmp/main -n 4096 --steps 20 --retries 2 --fail 9:2:cfl --time-limit 300
    step 1 try 1: keep
      failed checks: none
      casualties:    none
      message depth: 24, done at tick 226
    step 2 try 1: discard (1 failed check)
      failed checks: cfl
      casualties:    none
      message depth: 24, done at tick 434
    4096 of 4096 survived and agreed, with 16,380 messages
    steps kept: 1 of 20, tries: 2, ticks lost: 208 of 434
    out of time: resume at step 2

A try is under way as soon as the root begins it, while the previous decision is still on its way
down the tree. Here the root begins step 2 at tick 132, so a limit of 133 also ends at tick 434. To
fit a slot, leave room for about two tries, and more if crashes are slow to be noticed. `--crash`
keeps its tick, even past the limit.

## What's proved
These hold for any number of processes, steps and retries, any time limit, any crashes, and any
order, delay or loss of messages. They assume that a crash notice is never wrong, and that all
processes read the same clock. Without `--retries`, each step that's reached has exactly one try.

- Any two survivors that have returned from a try returned exactly the same flags and casualties,
  and a result never changes once it's returned. A process that has since died may have had another.
- A failed check appears in its try's result unless its process is listed as a casualty. Only
  processes that crashed are listed, so a survivor's failed check always appears.
- No check is flagged unless a process that failed it in that step and try lived to vote there. A
  dying process's vote in some other try is never counted.
- Each process either voted in a try or is on that try's list, and a casualty stays on the list. One
  that dies after voting may be left off that try's list, so the try may still be kept.
- A process that has returned a decision still holds it for as long as any survivor lacks it.
- A try's verdict is "keep" exactly when it has no flag and no new casualty. Then every process
  that wasn't already a casualty voted in it, and failed no check.
- All survivors make the same tries in the same order, and any two that have stopped did so at the
  same point. Each process's next try follows from the results that it has itself returned.
- With `--retries N`, no process begins a step before it has kept the earlier ones, or redoes one
  that it has kept. It gives up exactly when N + 1 tries of a step have had a failed check, and
  otherwise only stops once it has kept every step, or heard that time is up.
- Time is up exactly from the limit's tick, and never without a limit. Until then it stops nobody.
- Unless it crashes, a process only stops once it has finished its first try, and every try that it
  voted in. The survivors may stop short of a try that only the dead began.
- Once time is up, the job makes at most one more try than the furthest process had finished by
  then. That limits the tries, and not how many ticks the job runs over.
- Once the survivors have stopped, there's a step to resume at exactly if they neither finished nor
  gave up. With `--retries`, every step before it was kept, and no other. Without `--retries`, it's
  the step after the last one tried, even if that was discarded.
- Messages can't go round forever: n processes send at most 2n²(t + 1) messages in t tries. That's
  far above the real count, and says nothing about speed.

These two also need every message between living processes to arrive.

- The vote never gets stuck. Once the survivors have cast their votes, heard of every crash and got
  each other's messages, they have all finished the last step, all given up, or all run out of time.
- The simulator loses no living process's message, and doesn't stop while a vote, a notice or a
  message is due. So when a run ends, the survivors have all stopped, and without `--retries` they
  have returned from every step unless time ran out.

One more is about the command. If it printed anything, it exits with 101 unless the system has said,
after the last print, that all of its standard output was written.

Otherwise the proofs stop at what the processes return, their next move, each try's verdict and the
step to resume at. They don't show that the simulator's own loop ends, that nothing panics, or that
memory suffices. The claims are in src/promises.stet, src/cluster.stet, src/verdict.stet,
src/ending.stet, src/simulator.stet (the clock and the simulator) and src/main.stet (lost output).

## What's checked on every run
A process only votes once in a try, only while it's alive, and never after it has stopped. A crash
notice only names a process that has crashed. The command panics if any of these is false.

## What's only tested
- **That a run ends without a panic,** on generated plans of up to 100 processes, and in the built
  command on up to 40,000.
- **The network.** Votes, messages and notices each take from one tick to their own option's limit.
  Half of a dead sender's reports and decisions are lost. The crashes are those that were asked for,
  and random ones fall evenly on the ranks and the steps, and wait for their step to begin. Events
  come at their exact ticks, however long the run.
- **That a run is the same as without `--time-limit` until time is up,** by comparing the traces of
  generated runs. Those also check that a survivor who begins a try in time sees it through.
- **Message depth,** against a slow search for the longest chain in runs with crashes.
- **The printing.** Each line of the summary, with the counts in its verdict and its totals, is
  compared with what happened in generated runs. The trace's events are replayed, with the try that
  each names, and its wording has examples. No list of failed checks reads like a different one.
- **Reading the options, which tries a `--fail` covers, and the exit code,** by examples.
- **The message for lost output, and 141 for a closed pipe,** by running the built command on a full
  disk, with standard output closed, and into a closed pipe.
- **Speed,** by timing pairs of long jobs in the built command. One whose crashes or failed checks
  fall awkwardly may take at most twice as long as one that sends as many messages.
- **That unused retries cost nothing,** by running the built command with 4,294,967,295 of them.

The tests also try NOTES.md's rules 1 to 6 in every order of events for 3 processes over three
steps, 4 over two steps, and 5 over one step with up to two crashes. With retries they do so over
two steps, for 3 processes, and for 4 with up to two crashes. They try random orders for more. With
time up at every possible moment, they try every order for 3 processes, and for 4 with one crash.

## The code
| In src/ | What's there |
|-|-|
| tree.stet, neighbors.stet, node.stet, retry.stet | The rules that one process follows |
| cluster.stet | All the processes and their messages, with no notion of ticks |
| proofs/ | Why the claims hold. Start with agreement.stet, then tries.stet and progress.stet |
| simulator.stet, timeline.stet, depth.stet | The simulated network |
| main.stet, plan.stet, report.stet, story.stet | The command, its options, its summary and its trace |
