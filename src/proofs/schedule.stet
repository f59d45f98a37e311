// Why a run doesn't end early: whatever still has to happen is on the timeline.
part of simulator

spec fn is_due(event: Event, job: Cluster) -> Bool {
  match event {
    :vote(rank) =>
      job.is_alive(rank) and not job.nodes[rank].has_voted and not job.nodes[rank].has_stopped()
    :notice(rank, casualty) =>
      job.is_alive(rank) and job.crashed.has(casualty) and not job.nodes[rank].dead.has(casualty)
    :arrival(id) => job.in_flight.has(id)
    :crash(_) => false
  }
}

spec fn keeps_events(earlier: Timeline<Event>, now: Timeline<Event>) -> Bool {
  every event: Event {
    if earlier.has(event) { now.has(event) }
  }
}

// Everything that's due is on the timeline, or else was due `before` and isn't what was `handled`.
spec fn Simulation.has_handled(self, before: Simulation, handled: Event) -> Bool {
  identical(@plan, before.plan)
    and @timeline.now == before.timeline.now
    and @job.is_time_up == before.job.is_time_up
    and keeps_events(before.timeline, @timeline)
    and every event: Event {
      if is_due(event, @job) {
        @timeline.has(event) or (event != handled and is_due(event, before.job))
      }
    }
}

spec fn Simulation.has_only_scheduled_since(self, before: Simulation) -> Bool {
  identical(@job, before.job)
    and identical(@plan, before.plan)
    and @timeline.now == before.timeline.now
    and keeps_events(before.timeline, @timeline)
}

// Everything that's due is on the timeline, or in the `batch` that's just been taken off it.
spec fn Simulation.forgets_nothing(self, batch: [Event]) -> Bool {
  every event: Event {
    if is_due(event, @job) { @timeline.has(event) or batch.has(event) }
  }
}

proof fn nothing_is_due(job: Cluster) {
  require every event: Event { not is_due(event, job) }
  claim job.has_nothing_due()

  prove every rank in 0..job.nodes.size { not is_due(:vote(rank), job) }
  prove every rank in 0..job.nodes.size {
    every casualty: Rank { not is_due(:notice(rank, casualty), job) }
  }

  prove every id, _ in job.in_flight { not is_due(:arrival(id), job) }
}
