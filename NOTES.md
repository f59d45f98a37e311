# Notes

## Open questions about the spec
- **What makes a step a success?** The spec doesn't say. A step is kept only if no check failed and
  it has no new casualty, since a dead process may have taken a failed check with it. Either way the
  survivors go on to the next step.
- **How does a replacement root look for an earlier decision?** It decides nothing until each of its
  children has spoken, and every message carries its sender's latest decision. Orphans offer theirs
  unasked, so there is no separate round of questions.

## Rules that must always hold
1. All survivors return exactly the same flags and casualty list for each step.
2. A failed check from any survivor always appears in the result.
3. Nobody alive is called a casualty, and no check is flagged unless somebody failed it.
4. A process keeps a finished decision for as long as a survivor might still ask for it.
5. Every survivor returns from every step, whoever dies and whenever.
