# Survivors Agree to Continue

`survivors` simulates thousands of a climate model's processes as they agree on whether to keep each
time step, while some of them die. Failed checks are combined up a binary tree, and the root's
decision comes back down. An orphan attaches to its nearest living ancestor. If the root dies, the
lowest living rank takes over, and adopts an earlier decision if any survivor has one.

## Running it

    stet build    # writes tmp/main

Here rank 17 fails a check in step 1. During step 2 the root dies, and so does its replacement.

    $ tmp/main -n 4096 --steps 2 --fail 17:1:mass --crash 0:280 --crash 1:300 --crash 2048:250
    step 1: discard (1 failed check)
      failed checks: mass
      casualties:    none
      message depth: 24, done at tick 226
    step 2: discard (3 new casualties)
      failed checks: none
      casualties:    0-1 2048
      message depth: 22, done at tick 412
    4093 of 4096 survived and agreed, with 16,379 messages

Message depth is the longest chain of messages that led a process to return from the step.

    tmp/main -n 10000 --steps 10 --random-crashes 1000    # takes about 4 s and 40 MB
    tmp/main -n 7 --steps 1 --crash 0:60 --trace          # shows each vote, notice and message
    tmp/main --help                                       # lists the delays and the seed too

It exits with 0 if there are survivors, 1 if everyone crashed, and 2 for a bad command line. Each
process keeps a bit for every rank once some have died, so 100,000 processes can need 3 GB.

## What's proved
These hold for any number of processes and steps, any crashes, and any order, delay or loss of
messages, given that a crash notice is never wrong. The claims are in src/cluster.stet.

- Any two survivors that have returned from a step returned exactly the same flags and casualties,
  and a result never changes once it's returned. A process that has since died may have had another.
- A failed check appears in its step's result unless its process is listed as a casualty. Only
  processes that crashed are listed, so a survivor's failed check always appears.
- No check is flagged unless some process was set to fail it in that step.
- A process that has returned a decision still holds it for as long as any survivor lacks it.

## What's only tested
- **That every survivor does return,** which includes getting a kept decision to one that asks. The
  tests try every order of events for 3 processes over three steps, 4 over two steps, and 5 over one
  step with up to two crashes, and random orders for more. Each run of the command checks it too.
- That a casualty stays on the list in later steps.
- Reading the options, the simulated delays, the message depth, the verdict to keep or discard, and
  the printing.

## The code
| In src/ | What's there |
|-|-|
| tree.stet, node.stet | The rules that one process follows |
| cluster.stet | All the processes and their messages, with no notion of time |
| proofs/ | Why the cluster's claims hold. Start with agreement.stet |
| simulator.stet, timeline.stet, depth.stet | The simulated network |
| main.stet, plan.stet, report.stet, story.stet | The command, its options, its summary and its trace |
