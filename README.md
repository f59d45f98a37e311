# Survivors Agree to Continue

A climate model runs on thousands of processes, which must all make the same choice about keeping
each time step, even if some of them die. `survivors` simulates that vote, so you can see what it
decides and what it costs.

Each process has a number, called its rank. Failed checks are combined up a tree, and the root's
decision comes back down. An orphan attaches to its nearest living ancestor. If the root dies, the
lowest living rank takes over, and adopts an earlier decision if any survivor has one.

## Running a job
Build the program with `stet build`, which writes tmp/main. In this job, rank 17 fails a check
called `mass` in step 1, and ranks 0, 1 and 2048 crash during step 2. Time is counted in ticks.

    $ tmp/main -n 4096 --steps 2 --fail 17:1:mass --crash 0:280 --crash 1:300 --crash 2048:250
    step 1: discard (1 failed check)
      failed checks: mass
      casualties:    none
      message depth: 24, done at tick 226
    step 2: discard (3 new casualties)
      failed checks: none
      casualties:    0-1 2048
      message depth: 22, done at tick 412
    4093 of 4096 survived and agreed, with 16,379 messages

One whole vote on a step is a *try*. It's kept only if no check failed and it has no new casualty.
Message depth is the longest chain of messages that led a process to return from the vote.

`--random-crashes N` kills N more processes, each in a random step. `--trace` shows every vote,
crash and message, and `--help` lists the other options.

### Redoing a discarded step
By default the survivors discard a step and carry on. With `--retries N` they do it again. A try
that's only discarded for new casualties is redone for free. One with a failed check uses one of its
step's N retries, and if none is left the survivors give up. The summary then also counts the steps
that were kept, and the ticks that were lost to discarded tries.

`--fail 17:1:mass` fails in the step's first try only. With `--retries`, a fourth part can name the
tries instead, as in `17:1:mass:2`, `17:1:mass:1-3` or `17:1:mass:all`.

### Stopping at a time limit
With `--time-limit TICK`, time is up from the start of that tick. The job completes the try that's
under way, unless only the dead began it, and begins no other. The first try is always made. If the
job had another try to make, its last line names the step to resume at.

The root begins each try while the previous decision is still on its way down the tree. So to fit a
slot, leave room for about two tries, and more if crashes are slow to be noticed.

### Exit codes
| Code | What it means |
|-|-|
| 0 | The survivors got through every step. |
| 1 | Every process crashed. |
| 2 | The command line was bad. |
| 3 | The survivors gave up. |
| 4 | The survivors ran out of time. |
| 101 | Some standard output couldn't be written, however the job ended. |
| 102 | Memory ran out, and the system didn't kill the program first. |
| 141 | Standard output was a closed pipe. |

## Warnings and limits
- A random crash doesn't happen if nobody begins its step. So a huge `--steps` spreads
  `--random-crashes` so thinly that none may fall before the time limit.
- A run that's killed, or runs out of memory, prints no summary of the tries that it finished.
- If everyone crashes, even after a clean stop, there's no summary and no step to resume at.
  `--crash` keeps its tick, even past the time limit.

Counts and ticks in the options go up to 4,294,967,295, and only memory limits a job's size. Each
try's result is held until the run ends: 5,000 tries of 4,096 processes take 20 s and 600 MB, and
100 tries of 100,000 take 30 s and 270 MB. A job that redoes every step makes twice the tries, and
may take that much longer. Unused retries cost nothing.

- Every crash is told to every process, so time and memory grow with processes times crashes. Ten
  steps of 10,000 processes with 1,000 crashes take 2 to 4 s and 50 MB.
- High ranks cost more memory when they die. A job of 100,000 processes needs 1.3 GB if rank 99,999
  dies, and can need 3 GB if more do.
- If root after root dies, a job of 4,096 processes can take 10 s.
- Naming 50,000 tries of one rank's step one by one, and not as a range, takes 7 s.

## What's proved
These hold for any job, any crashes, and any order, delay or loss of messages. They assume that a
crash notice is never wrong, and that all processes read the same clock.

- Survivors that have returned from a try returned exactly the same flags and casualties. A process
  holds its decision for as long as any survivor lacks it.
- A survivor's failed check always appears in its try's result. No check is flagged unless a process
  failed it in that try and lived to vote there.
- Only the dead are listed as casualties, and they stay listed. Everyone else voted in the try.
- A try's verdict reads "keep" exactly when it has no flag and no new casualty.
- All survivors make the same tries and stop at the same point. Without `--retries`, they try each
  step once. With `--retries N`, they skip no step and redo no kept one, and they give up exactly
  when N + 1 tries of a step have had a failed check.
- The time limit stops nobody before its tick, and cuts no survivor's try short. After it, the job
  makes at most one more try than the furthest process had completed.
- There's a step to resume at exactly if the survivors neither finished nor gave up. With
  `--retries` it's the first step that wasn't kept, and otherwise the first that wasn't tried.
- Messages can't go round forever: n processes send at most 2n²(t + 1) of them in t tries, which is
  far above the real count.
- The vote never gets stuck if messages between the living arrive, and the simulator loses none of
  those. So when a run ends, every survivor has finished, given up or run out of time.
- If the command printed anything, it exits with 101 unless the system says that all was written.

The proofs don't show that a run ends, that nothing panics, or that memory suffices. Two rules are
checked on every call, with a panic if they're broken: a process votes only once in a try, while
it's alive and hasn't stopped, and a crash notice names only the dead.

## What's only tested
- Generated runs of up to 100 processes end without a panic. Their summaries, traces and message
  depths are compared with what happened, and until time is up they match a run with no limit.
- The network's delays and crashes follow the options, and it loses half of the messages that are in
  flight when their sender dies.
- Examples cover reading the options, which tries a `--fail` names, the wording of the output, and
  the exit codes other than 102.
- Scripts time pairs of jobs of up to 40,000 processes. A long job whose crashes or failed checks
  fall awkwardly may take at most twice as long as one that sends as many messages.

The tests also try NOTES.md's rules 1 to 6 in every order of events, in small jobs of 3 to 5
processes. `stet prove` runs the proofs, and `stet test --scripts` runs the tests.

## The code
| In src/ | What's there |
|-|-|
| node.stet, neighbors.stet, tree.stet, retry.stet | The rules that one process follows |
| cluster.stet, failure_index.stet | All the processes and their messages, with no notion of ticks |
| promises.stet, terms.stet | What's proved of a cluster, and the terms that it's stated in |
| proofs/ | Why the claims hold. Start with agreement.stet, then tries.stet and progress.stet |
| simulator.stet, timeline.stet, depth.stet | The simulated network |
| verdict.stet, ending.stet | Whether a try is kept and how a job ended, with their own claims |
| main.stet, plan.stet, report.stet, story.stet | The command, its options, summary and trace |
| cases/ | Examples of the whole command, by subject |
