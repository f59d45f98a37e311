// Looks up the checks that a process fails in a try, so that a vote only goes over its own.
import ./node { Checks }
import ./plan { Failure }
import ./retry { Try }
import ./tree { Rank }

pub type FailureIndex { by_rank_and_step: Map<(Rank, Size), List<Failure>> }

// It has each of the failures under its rank and step, and no others.
pub spec fn FailureIndex.holds(self, failures: [Failure]) -> Bool {
  opaque

  (every failure in failures {
    @by_rank_and_step.get((failure.rank, failure.step)) is some(group) and group.has(failure)
  })
    and every (rank, _), group in @by_rank_and_step {
      every failure in group { failures.has(failure) and failure.rank == rank }
    }
}

// These are just the checks that the process fails in the try.
pub spec fn are_failed_by(checks: Checks, failures: [Failure], rank: Int, attempt: Try) -> Bool {
  (every check in checks {
    any failure in failures {
      failure.rank == rank and failure.is_in(attempt) and failure.check == check
    }
  })
    and every failure in failures {
      if failure.rank == rank and failure.is_in(attempt) { checks.has(failure.check) }
    }
}

pub fn FailureIndex.new(failures: [Failure]) -> FailureIndex {
  claim result.holds(failures)

  FailureIndex { by_rank_and_step: failures.group_by(failure => (failure.rank, failure.step)) }
}

pub fn FailureIndex.failed_checks(self, rank: Rank, attempt: Try) -> Checks {
  claim every failures: List<Failure> {
    if @holds(failures) { are_failed_by(result, failures, rank, attempt) }
  }

  var failed = Set<Text>()
  own = @by_rank_and_step.get((rank, attempt.step)) else return failed
  for done, failure in own {
    invariant if every each_own in own { each_own.rank == rank } {
      are_failed_by(failed, own[..done], rank, attempt)
    }

    if failure.is_in(attempt) { failed.add(failure.check) }
  }

  failed
}
