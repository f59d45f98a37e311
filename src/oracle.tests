// The rules in NOTES.md, as checks on what processes have returned. It calls none of their code.
import ./cluster { Cluster }
import ./plan { Failure }

// Rules 1 to 4 and 6, which hold at every moment.
pub fn expect_safe(job: Cluster, failures: [Failure]) {
  living = job.survivors()
  furthest = living.max_by(rank => job.returned[rank].size) else return
  agreed = job.returned[furthest]
  for rank in living {
    returned = job.returned[rank]
    expect returned[..] == agreed[..returned.size]
    if returned.size < agreed.size { expect job.nodes[furthest].latest == agreed[returned.size] }
  }

  for index, decision in agreed {
    expect decision.round == index + 1
    expect job.crashed.has_all(decision.casualties)
    if index > 0 {
      expect decision.casualties.has_all(agreed[index - 1].casualties)
    }

    in_step = failures.filter(failure => failure.step == decision.round)
    voted = in_step.filter(failure => job.votes_cast[failure.rank] >= decision.round)
    expect decision.failed.all(check => voted.any(failure => failure.check == check))
    for rank, count in job.votes_cast {
      expect count >= decision.round or decision.casualties.has(rank)
    }

    for failure in in_step {
      expect decision.failed.has(failure.check) or decision.casualties.has(failure.rank)
    }
  }
}

// Rule 5, which holds once nothing more has to happen.
pub fn expect_finished(job: Cluster, steps: Size) {
  for rank in job.survivors() { expect job.returned[rank].size == steps }
}
