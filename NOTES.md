# Notes

## Open questions about the spec
None.

## Rules that must always hold
A try is one whole vote on a step.

1. All survivors make the same tries in the same order, and return exactly the same flags and
   casualty list for each. They all finish the job, or all give up or run out of time at one try.
2. A failed check from any survivor always appears in the result of the try where it failed. No
   check is flagged unless somebody failed it in that step and try, and voted there, even if a dying
   process went on to a different try from the survivors.
3. Nobody alive is called a casualty. Each process either voted in a try or is on that try's list,
   and a casualty stays on the list.
4. A process keeps a finished decision for as long as a survivor might still ask for it.
5. Every survivor returns from every try that it begins, whoever dies and whenever time is up.
6. Without `--retries`, each step has one try, kept or not, until the steps or the time run out.
   With it, no survivor begins a step before the previous one is kept, or redoes a kept step.
7. A try is only kept if every process that wasn't already a casualty voted, and failed no check.
8. Until time is up, a run is the same as without `--time-limit`, for the same seed. Once it's up,
   nobody begins a try beyond the one that's under way.
9. A run that loses any of its standard output never exits with 0, 1, 3 or 4.

## Other rules that a user would notice
- A casualty is new if the try just before, of whichever step, didn't list it.
- A process that dies after its vote was counted may be left off that try's list. It's then a
  casualty of the next try. After the last try it's mentioned on a line of its own, which says "in
  the last step" even if the survivors gave up or ran out of time.
- A listed casualty's failed check may or may not be flagged, depending on how far its vote got.
- Each process works out its next try from its own results. One that dies may have returned another
  result than the survivors, and gone on to another try. The trace names each try as the process
  that votes, returns or sent the message counts it.
- A process keeps only its latest decision. Every message carries that decision and the deaths that
  its sender knows of, so news may outrun a crash notice, and a replacement root never has to ask.
  It decides nothing until each of its children has spoken.
- A process that has finished, given up or run out of time still answers messages and notices.
- A try is under way from when any process begins it, even one that then dies. The root reads the
  clock as it decides the one before, and its decision says whether time was up. A process that only
  hears "not yet" after the limit still joins the next try. A replacement root adopts a decision's
  reading with it, and only reads the clock anew if the decision was lost.
- A message between living processes always arrives, though perhaps out of order. One that's in
  flight when its sender dies is lost half of the time.
- A try's message depth and last tick cover every process that returned from it, even one that then
  died. The depth counts only the try's reports and its decision, and only those that a process took
  in before it returned.
- A try lasts from the end of the one before to its own "done at" tick, and "ticks lost" adds up the
  discarded ones.
- Each random crash falls within about the time that a vote takes from when any process first begins
  its step, even past the time limit. It never picks a rank that `--crash` names.
- A rank that `--crash` names twice dies at the earlier tick.
- A run may go on past tick 4,294,967,295, though no option can name a later one.
- A check's name has ASCII letters, digits or `_`. It can't be `none`, which means that none failed.
- `--fail` needs `--retries` to name a try, even try 1. Naming one that never happens is harmless.
