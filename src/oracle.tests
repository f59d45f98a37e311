// The rules in NOTES.md, as checks on what processes have returned. It calls none of their code.
import ./cluster { Cluster }
import ./node { Decision }
import ./plan { Failure }
import ./retry { Policy }

pub type Move =
  | vote(step: Int, number: Int)
  | finish
  | give_up(step: Int)
  | run_out_of_time(step: Int)

// What a process does once it has returned these results.
pub fn move_after(results: [Frozen<Decision>], policy: Policy) -> Move {
  var step = 1, number = 1, left = policy.retries else 0, listed = List<Size>()
  for result in results {
    has_failed = result.failed.size > 0
    is_kept = not has_failed and result.casualties.list().all(rank => listed.has(rank))
    listed = result.casualties.list()
    if is_kept or policy.retries is none {
      step += 1
      number = 1
      left = policy.retries else 0
    } else if has_failed and left == 0 {
      return :give_up(step)
    } else {
      number += 1
      if has_failed { left -= 1 }
    }
  }

  if step > policy.steps { return :finish }
  if results.any(result => result.was_time_up) {
    :run_out_of_time(step)
  } else {
    :vote(step, number)
  }
}

pub fn fails_in(failure: Failure, move: Move) -> Bool {
  :vote(step, number) = move else return false
  if step != failure.step { return false }
  tries = failure.tries else :range(1, 1)
  :range(first, last) = tries else return true
  number >= first and number <= last
}

// The process voted in this round, and took it for this try.
fn voted_in(job: Cluster, policy: Policy, rank: Size, index: Size, move: Move) -> Bool {
  job.votes_cast[rank] > index and move_after(job.returned[rank][..index], policy) == move
}

// Rules 1 to 4 and 6, and that nobody stops for time too soon. These hold at every moment.
pub fn expect_safe(job: Cluster, policy: Policy, failures: [Failure]) {
  living = job.survivors()
  furthest = living.max_by(rank => job.returned[rank].size) else return
  agreed = job.returned[furthest]
  for rank in living {
    returned = job.returned[rank]
    expect returned[..] == agreed[..returned.size]
    if returned.size < agreed.size { expect job.nodes[furthest].latest == agreed[returned.size] }
  }

  for index, decision in agreed {
    move = move_after(agreed[..index], policy)
    expect decision.round == index + 1
    expect move == :vote(decision.attempt.step, decision.attempt.number)
    expect job.crashed.has_all(decision.casualties)
    expect job.is_time_up or not decision.was_time_up
    if index > 0 {
      expect decision.casualties.has_all(agreed[index - 1].casualties)
    }

    in_try = failures.filter(failure => fails_in(failure, move))
    voted = in_try.filter(failure => voted_in(job, policy, failure.rank, index, move))
    expect decision.failed.all(check => voted.any(failure => failure.check == check))
    for rank in 0..job.nodes.size {
      expect decision.casualties.has(rank) or voted_in(job, policy, rank, index, move)
    }

    for failure in in_try {
      expect decision.failed.has(failure.check) or decision.casualties.has(failure.rank)
    }
  }
}

// Rules 1, 5 and 6, as they stand once nothing more has to happen.
pub fn expect_stopped(job: Cluster, policy: Policy) {
  living = job.survivors()
  for rank in living {
    returned = job.returned[rank]
    move = move_after(returned, policy)
    is_out_of_time = job.is_time_up and move is :run_out_of_time(_)
    expect is_out_of_time or move is :finish | :give_up(_)
    expect returned.size == job.votes_cast[rank] and returned.size == job.returned[living[0]].size
    if policy.retries is none and not is_out_of_time { expect returned.size == policy.steps }
  }
}
