# Notes

## Open questions about the spec
None.

## Rules that must always hold
A try is one whole vote. Without `--retries` each step has just one, whether it's kept or not.

1. All survivors return exactly the same flags and casualty list for each try.
2. A failed check from any survivor always appears in the result of the try where it failed.
3. Nobody alive is called a casualty. No check is flagged unless somebody failed it in that step and
   try, and voted there, even if a dying process went on to a different try from the survivors.
4. A process keeps a finished decision for as long as a survivor might still ask for it.
5. Every survivor returns from every try that it begins, whoever dies and whenever. Without
   `--retries` that's every step, unless time runs out.
6. Each process either voted in a try or is on that try's list, and a casualty stays on the list.
7. A try is only kept if every process that wasn't already a casualty voted, and failed no check.
8. All survivors make the same tries in the same order. With `--retries`, none begins a step before
   the previous one is kept, or redoes a kept step. They all keep every step, or all give up or run
   out of time at the same try.
9. The time limit never cuts a try short, and never stops the job before time is up. Once it's up,
   nobody begins a try beyond the one that's under way.
10. Until time is up, a run is the same as without `--time-limit`, for the same seed.
11. A run that loses any of its standard output never exits with 0, 1, 3 or 4.

## Other rules that a user would notice
- A try is kept only with no failed check and no new casualty, since a dead process may have taken a
  failed check with it. A casualty is new if the try just before, of whichever step, didn't list it.
- With `--retries N`, a try that's discarded only for new casualties is redone for free. One with a
  failed check uses one of its step's N retries, and if none is left the process gives up.
- Each process works out its next move from the results that it has itself returned.
- Unused retries cost no time or memory.
- A try is under way from when any process begins it, even one that then dies. The root is the first
  to begin each, as it decides the one before. So it reads the clock then, and its decision says
  whether time was up. A process that only hears "not yet" after the limit still joins the next try.
- A replacement root that adopts a decision adopts its reading of the clock. If the decision was
  lost it reads the clock anew, so the survivors may stop short of a try that only the dead began.
- A replacement root learns an earlier decision from its children. It decides nothing until each has
  spoken, and every message carries its sender's latest decision, so it never has to ask.
- A process that dies may have returned another result than the survivors, and gone on to another
  try. The trace names each try as the process that votes, returns or sent the message counts it.
- A try's depth and last tick cover every process that returned from it, even one that then died.
- Jobs have no size limit. `-n`, `--steps` and `--retries` take any 32-bit number, and a job that
  doesn't fit runs out of memory.
- A process that dies after its vote was counted may be left off that try's list. It's then a
  casualty of the next try. After the last try it's mentioned on a line of its own, which says "in
  the last step" even if the survivors gave up or ran out of time.
- A listed casualty's failed check may or may not be flagged, depending on how far its vote got.
- A process keeps only its latest decision. It drops the one before when it returns from a try.
- A message between living processes always arrives, though perhaps out of order. One that's in
  flight when its sender dies is lost half of the time.
- Messages also carry the deaths that their sender knows of, so news may outrun a crash notice.
- A try's message depth counts only its reports and its decision, and only those that a process
  took in before it returned.
- A process that has finished, given up or run out of time still answers messages and notices.
- Each random crash picks any step, and falls within about the time that a vote takes from when any
  process first begins that step. If nobody begins it, the crash doesn't happen. If somebody does,
  it happens even past the time limit.
- `--random-crashes` never picks a rank that `--crash` names. A rank that's named twice dies at the
  earlier tick.
- `--crash` takes ticks up to 4,294,967,295, though a run may go on for longer.
- A check's name has ASCII letters, digits or `_`. It can't be `none`, which means that none failed.
- `--fail` names tries from 1 to 4,294,967,295, and only with `--retries`, even for try 1. Naming a
  try that never happens is harmless.
