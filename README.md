# Survivors Agree to Continue

`survivors` simulates thousands of a climate model's processes as they agree on whether to keep each
time step, while some of them die. Failed checks are combined up a binary tree, and the root's
decision comes back down. An orphan attaches to its nearest living ancestor. If the root dies, the
lowest living rank takes over, and adopts an earlier decision if any survivor has one.

## Running it

    stet build    # writes tmp/main

Here rank 17 fails a check in step 1. During step 2 the root dies, and so does its replacement.

    $ tmp/main -n 4096 --steps 2 --fail 17:1:mass --crash 0:280 --crash 1:300 --crash 2048:250
    step 1: discard (1 failed check)
      failed checks: mass
      casualties:    none
      message depth: 24, done at tick 226
    step 2: discard (3 new casualties)
      failed checks: none
      casualties:    0-1 2048
      message depth: 22, done at tick 412
    4093 of 4096 survived and agreed, with 16,379 messages

Message depth is the longest chain of messages that led a process to return from the step.

    tmp/main -n 10000 --steps 10 --random-crashes 1000    # takes about 4 s and 40 MB
    tmp/main -n 7 --steps 1 --crash 0:60 --trace          # shows each vote, notice and message
    tmp/main --help                                       # lists the delays and the seed too

It exits with 0 if there are survivors, 1 if everyone crashed, 2 for a bad command line, and 101 if
its output can't be written (141 for a closed pipe). If memory runs out it exits with 102, unless
the system kills it first.

Each process keeps a bit for every rank once some have died, so 100,000 processes can need 3 GB.
Every crash is told to every process, so time and memory also grow with processes times crashes.
A run is slower still if root after root dies while the orphans report to each in turn, since a
root goes over all its children for every message. With 4,096 processes that can take a minute.

## What's proved
These hold for any number of processes and steps, any crashes, and any order, delay or loss of
messages, given that a crash notice is never wrong. The claims are in src/cluster.stet, and the
verdict's are in src/report.stet.

- Any two survivors that have returned from a step returned exactly the same flags and casualties,
  and a result never changes once it's returned. A process that has since died may have had another.
- A failed check appears in its step's result unless its process is listed as a casualty. Only
  processes that crashed are listed, so a survivor's failed check always appears.
- No check is flagged unless a process that failed it in that step lived to cast its vote.
- Each process either voted in a step or is on that step's list, and a casualty stays on the list.
- A process that has returned a decision still holds it for as long as any survivor lacks it.
- A step's verdict is "keep" exactly when it has no flag and no new casualty. Then every process
  that wasn't already a casualty voted in it, and failed no check.
- Messages can't go round forever: n processes send at most 2n²(s + 1) while they return from s
  steps. That's far above the real count, and says nothing about speed.

These two also need every message between living processes to arrive.

- The vote never gets stuck. Once the survivors have cast their votes, heard of every crash and got
  each other's messages, they have all returned from every step.
- The simulator loses no living process's message, and doesn't stop while a vote, a notice or a
  message is due. So when a run ends, every survivor has returned from every step. Those claims are
  in src/simulator.stet.

The proofs stop at what the processes return and at each step's verdict. They don't show that the
simulator's own loop ends, that nothing panics, or that memory suffices.

## What's checked on every run
A process only votes once in a step, and only while it's alive. A crash notice only names a process
that has crashed. Each survivor returns from exactly as many steps as were asked for. The command
panics if any of these is false.

## What's only tested
- **That a run ends without a panic,** on generated plans of up to 100 processes, and in the built
  command on up to 10,000.
- **The network.** Votes, messages and notices each take from one tick to their own option's limit.
  Half of a dead sender's reports and decisions are lost. The crashes are those that were asked for,
  and random ones fall evenly on the ranks and the steps. Events come at their exact ticks, however
  long the run.
- **Message depth,** against a slow search for the longest chain in runs with crashes.
- **The printing.** Each line of the summary, with the counts in its verdict, is compared with what
  happened in generated runs. The trace's events are replayed, and its wording has examples.
  No list of failed checks reads like a different one.
- **Reading the options,** by examples.

The tests also try NOTES.md's rules 1 to 6 in every order of events for 3 processes over three
steps, 4 over two steps, and 5 over one step with up to two crashes, and in random orders for more.

## The code
| In src/ | What's there |
|-|-|
| tree.stet, node.stet | The rules that one process follows |
| cluster.stet | All the processes and their messages, with no notion of time |
| proofs/ | Why the claims hold. Start with agreement.stet, and then progress.stet |
| simulator.stet, timeline.stet, depth.stet | The simulated network |
| main.stet, plan.stet, report.stet, story.stet | The command, its options, its summary and its trace |
