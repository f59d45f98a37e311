// How a job ended. The summary's last line and the exit code both come from this.
import ./cluster { Cluster, has_kept_just_those_before }
import ./node { Checks }
import ./tree { Rank }

pub type Ending = finished | gave_up(step: Size, failed: Checks) | out_of_time(resume_step: Size)

// Call this once the run is over. Returns none if nobody survived.
pub fn Ending.of(job: Cluster) -> Ending? {
  // The survivors all stop at the same point, so the first speaks for them all.
  process = job.nodes[try job.survivors().first()]
  next = process.next
  if job.policy.gives_up_before(next) { return :gave_up(next.step, process.latest.failed) }
  if job.policy.allows(next) { :out_of_time(next.step) } else { :finished }
}

// The ending is true of each survivor. A job is only resumed if it neither finished nor gave up,
// and then no step is lost or done twice.
pub proof fn resuming_is_safe(job: Cluster, rank: Rank) {
  require job.is_alive(rank)
  require every other in 0..job.nodes.size {
    job.crashed.has(other) or job.nodes[other].has_stopped()
  }

  spec next = job.nodes[rank].next
  spec results = job.returned[rank]
  claim Ending.of(job) is not none
  claim (Ending.of(job) is some(:gave_up(_, _))) == job.policy.gives_up_before(next)
  claim (Ending.of(job) is some(:finished | :gave_up(_, _)))
    == (next.step > job.policy.steps or job.policy.gives_up_before(next))
  claim if Ending.of(job) is some(:out_of_time(step)) {
    job.is_time_up
      and step <= job.policy.steps
      and if job.policy.retries is none {
        step == results.size + 1
      } else {
        has_kept_just_those_before(step, results, results.size)
      }
  }

  spec first = job.survivors()[0]
  cluster.survivors_stop_together(job, rank, first)
  if job.policy.retries is none {
    cluster.each_step_has_one_try(job, rank)
  } else {
    cluster.no_step_is_skipped_or_repeated(job, rank)
  }
}
