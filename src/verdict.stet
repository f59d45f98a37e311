// Whether a try is kept, and if not, why.
import ./cluster { Cluster, is_kept, was_listed_before }
import ./node { Decision }
import ./tree { Rank }

pub type Verdict = keep | discard(failed_checks: Size, new_casualties: Size)

// A try is kept if no check failed and it has no new casualty.
pub fn Verdict.of(decisions: [Frozen<Decision>], index: Size) -> Verdict {
  require index < decisions.size
  claim (result is :keep) == is_kept(decisions, index)

  var newly_listed = decisions[index].casualties.value
  if index > 0 { newly_listed.remove_all(decisions[index - 1].casualties) }
  failed_checks = decisions[index].failed.size
  new_casualties = newly_listed.list().size
  if failed_checks == 0 and new_casualties == 0 { return :keep }
  :discard(failed_checks, new_casualties)
}

// The words that the summary prints.
pub fn Verdict.describe(self) -> Text {
  claim (result == "keep") == (self is :keep)

  :discard(failed_checks, new_casualties) = self else return "keep"
  var reasons = List<Text>()
  if failed_checks > 0 {
    reasons.push(failed_checks.with_noun("failed check", "failed checks"))
  }

  if new_casualties > 0 {
    reasons.push(new_casualties.with_noun("new casualty", "new casualties"))
  }

  "discard ({reasons.join(", ")})"
}

// A try is only said to be kept if every process that wasn't already a casualty voted in it, and
// failed nothing.
pub proof fn keeping_is_safe(job: Cluster, rank: Rank, index: Size, other: Rank) {
  require rank < job.returned.size and index < job.returned[rank].size and other < job.nodes.size
  require Verdict.of(job.returned[rank], index).describe() == "keep"
  require not was_listed_before(job.returned[rank], index, other)
  claim job.has_voted_in(other, job.returned[rank][index])
  claim every failure in job.failures {
    failure.rank != other or not failure.is_in(job.returned[rank][index].attempt)
  }
}
