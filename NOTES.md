# Notes

## Open questions about the spec
- **What makes a step a success?** The spec doesn't say. A step is kept only if no check failed and
  it has no new casualty, since a dead process may have taken a failed check with it. Either way the
  survivors go on to the next step.
- **How does a replacement root look for an earlier decision?** It decides nothing until each of its
  children has spoken, and every message carries its sender's latest decision. Orphans offer theirs
  unasked, so there is no separate round of questions.
- **May a process act on a decision, and then die, while the survivors decide otherwise?** The spec
  asks "all" processes to make the same choice, and then only binds survivors. So it may: in
  `-n 2 --steps 1 --crash 0:3 --work 1 --latency 1 --notice-delay 1 --trace`, rank 0 returns a clean
  step and rank 1 discards it. That matters if a process writes output as it returns. Ruling it out
  would take another trip down and up the tree before anyone returns.
- **Whose message depth is printed?** The depth and the last tick cover every process that returned,
  even one that then died with a decision that was replaced. That same run prints a depth of 1,
  though its survivor's is 0. The alternative is to count survivors alone.
- **Should a job that's too large be refused?** The spec says "thousands" and gives no limit, so
  `-n` and `--steps` take any 32-bit number, and a job that doesn't fit runs out of memory.

## Rules that must always hold
1. All survivors return exactly the same flags and casualty list for each step.
2. A failed check from any survivor always appears in the result.
3. Nobody alive is called a casualty, and no check is flagged unless somebody failed it and voted.
4. A process keeps a finished decision for as long as a survivor might still ask for it.
5. Every survivor returns from every step, whoever dies and whenever.
6. Each process either voted in a step or is on that step's list, and a casualty stays on the list.
7. A step is only kept if every process that wasn't already a casualty voted, and failed no check.

## Other rules that a user would notice
- A process that dies after its vote was counted may be left off that step's list. It's then a
  casualty of the next step, or after the last step it's mentioned on a line of its own.
- A listed casualty's failed check may or may not be flagged, depending on how far its vote got.
- A process keeps only its latest decision. It drops the one before when it returns from a step.
- A message between living processes always arrives, though perhaps out of order. One that's in
  flight when its sender dies is lost half of the time.
- Messages also carry the deaths that their sender knows of, so news may outrun a crash notice.
- A step's message depth counts only its reports and its decision, and only those that a process
  took in before it returned.
- A process that has returned from the last step still answers messages and notices.
- Each random crash picks any step, and falls within about the time that a vote takes from when the
  first process begins that step.
- `--random-crashes` never picks a rank that `--crash` names. A rank that's named twice dies at the
  earlier tick.
- `--crash` takes ticks up to 4,294,967,295, though a run may go on for longer.
- A check's name has ASCII letters, digits or `_`. It can't be `none`, which means that none failed.
