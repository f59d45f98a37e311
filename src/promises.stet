// What a Cluster promises, whatever happens and in whatever order. These follow from the claims on
// its type, and terms.stet defines the words that they use.
part of cluster

// ---- What the survivors agree on

// Any two survivors that have returned from a round returned the same flags and casualties.
pub proof fn survivors_agree(job: Cluster, a: Rank, b: Rank, index: Size) {
  require job.is_alive(a) and index < job.returned[a].size
  require job.is_alive(b) and index < job.returned[b].size
  claim identical(job.returned[a][index], job.returned[b][index])
}

// A check that a survivor fails is in every result for that try.
pub proof fn survivors_are_heard(job: Cluster, failure: Failure, rank: Rank, index: Size) {
  require job.failures.has(failure) and job.is_alive(failure.rank)
  require rank < job.returned.size and index < job.returned[rank].size
  require failure.is_in(job.returned[rank][index].attempt)
  claim job.returned[rank][index].failed.has(failure.check)
}

// A check is only flagged if a process that failed it in that try got to vote.
pub proof fn flags_were_voted(job: Cluster, rank: Rank, index: Size, check: Text) {
  require rank < job.returned.size and index < job.returned[rank].size
  require job.returned[rank][index].failed.has(check)
  claim any failure in job.failures {
    failure.check == check
      and failure.is_in(job.returned[rank][index].attempt)
      and job.has_voted_in(failure.rank, job.returned[rank][index])
  }
}

// Each process either voted in a try or is on that try's list.
pub proof fn voted_or_listed(job: Cluster, rank: Rank, index: Size, other: Rank) {
  require rank < job.returned.size and index < job.returned[rank].size and other < job.nodes.size
  claim job.has_voted_in(other, job.returned[rank][index])
    or job.returned[rank][index].casualties.has(other)
}

// If a process has returned a decision that a survivor still lacks, it still holds that decision.
pub proof fn decisions_are_kept(job: Cluster, holder: Rank, asker: Rank, index: Size) {
  require holder < job.returned.size and job.is_alive(asker)
  require job.returned[asker].size <= index < job.returned[holder].size
  claim identical(job.nodes[holder].latest, job.returned[holder][index])
}

// ---- That a job gets to an end

// A job never gets stuck: by the time that nothing is due, every survivor has finished the last
// step, given up or run out of time.
pub proof fn survivors_return(job: Cluster, rank: Rank) {
  require job.is_on_track() and job.has_nothing_due() and job.is_alive(rank)
  claim job.nodes[rank].has_stopped()

  none_is_stuck(job, rank)
}

// Two survivors that have stopped made the same tries, and so stopped at the same point.
pub proof fn survivors_stop_together(job: Cluster, a: Rank, b: Rank) {
  require job.is_alive(a) and job.nodes[a].has_stopped()
  require job.is_alive(b) and job.nodes[b].has_stopped()
  claim job.returned[a].size == job.returned[b].size and job.nodes[a].next == job.nodes[b].next

  same_results_same_tries(job.returned[a], job.chosen, job.policy)
  same_results_same_tries(job.returned[b], job.chosen, job.policy)
}

// Messages can't go round forever: there's a limit on how many any order of events can send.
pub proof fn messages_are_bounded(job: Cluster, rounds: Size) {
  require every decisions in job.returned { decisions.size <= rounds }
  claim job.sent_count <= job.nodes.size * (2 * job.nodes.size * (rounds + 1))

  prove every rank, process in job.nodes {
    process.sends_used() <= 2 * job.nodes.size * (rounds + 1)
  } by {
    prove job.returned[rank].size <= rounds

    // In each round, a process sends each rank at most one decision and one report.
    node.sends_are_limited(process, rounds)
  }
}

// ---- Which tries are made

// Without retries, a process tries each step once, and stops after the last, or for time.
pub proof fn each_step_has_one_try(job: Cluster, rank: Rank) {
  require rank < job.nodes.size and job.policy.retries is none
  claim every index, decision in job.returned[rank] {
    decision.attempt.step == index + 1 and decision.attempt.number == 1
  }

  claim job.nodes[rank].next.step == job.returned[rank].size + 1
  claim job.nodes[rank].has_stopped()
    == (job.returned[rank].size == job.policy.steps or job.has_heard_time_is_up(rank))

  rounds_are_steps(job.nodes[rank].next, job.returned[rank], job.returned[rank].size, job.policy)
}

// With retries, a process is never in a step until it has kept all those before, or after it has
// kept that one. So one that's past the last step has kept them all.
pub proof fn no_step_is_skipped_or_repeated(job: Cluster, rank: Rank) {
  require rank < job.nodes.size and job.policy.retries is not none
  claim has_kept_just_those_before(
    job.nodes[rank].next.step,
    job.returned[rank],
    job.returned[rank].size,
  )

  steps_are_kept_in_order(
    job.nodes[rank].next,
    job.returned[rank],
    job.returned[rank].size,
    job.policy,
  )
}

// Tries count from 1 within their step. A process gives up just when its step has had more tries
// with a failed check than it has retries, and only stops otherwise after the last step, or for
// time.
pub proof fn only_failed_checks_use_retries(job: Cluster, rank: Rank, retries: Size) {
  require rank < job.nodes.size and job.policy.retries == retries

  spec next = job.nodes[rank].next
  spec failed = failed_tries_of(next.step, job.returned[rank])
  claim next.number == tries_of(next.step, job.returned[rank]) + 1
  claim job.policy.gives_up_before(next) == (failed > retries)
  claim job.nodes[rank].has_stopped()
    == (failed > retries or next.step > job.policy.steps or job.has_heard_time_is_up(rank))

  tries_are_counted(next, job.returned[rank], job.returned[rank].size, job.policy)
}

// ---- The time limit

// A process only stops between tries, after at least one. It has returned from all that it voted
// in.
pub proof fn no_try_is_cut_short(job: Cluster, rank: Rank) {
  require rank < job.nodes.size and job.nodes[rank].has_stopped() and job.policy.steps > 0
  claim job.returned[rank].size == job.votes_cast[rank] and job.returned[rank].size > 0
}

// Until time is up, the limit stops nobody.
pub proof fn none_stops_early(job: Cluster, rank: Rank) {
  require rank < job.nodes.size and not job.is_time_up
  claim job.nodes[rank].has_stopped() == not job.policy.allows(job.nodes[rank].next)
}

// Once time is up, nobody begins a try beyond the one that was under way.
pub proof fn none_overruns(job: Cluster, rank: Rank) {
  require rank < job.nodes.size and job.is_time_up
  claim job.votes_cast[rank] <= job.under_way
  claim job.nodes[rank].has_stopped() or job.returned[rank].size < job.under_way
}
