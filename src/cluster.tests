// Tries every order of events in small jobs, and random orders in larger ones.
import random
import ./oracle { expect_safe, expect_stopped }
import ./plan { Failure }

type Event = vote(Rank) | notify(Rank, Rank) | deliver(MessageId) | crash(Rank) | reach_time_limit

data World {
  job: Cluster,
  policy: Policy,
  max_crashes: Size,
  failures: List<Failure>,
  has_time_limit: Bool = false,
  under_way: Size? = none,  // Once time is up, the last round that anyone could have begun by then.
}

// A job in which each process fails a check of its own in each step, so that any lost vote shows.
fn World.new(size: Size, steps: Size, max_crashes: Size) -> World {
  var failures = List<Failure>()
  for rank in 0..size {
    for step in 1..=steps {
      failures.push(Failure { rank, step, check: "{rank}.{step}" })
    }
  }

  policy = Policy { steps }
  World { job: Cluster(size, policy, failures), policy, max_crashes, failures }
}

// The first try has no failed check, so a dying root may keep it while the survivors redo it.
// Either way, each process next fails a check of its own, so a vote that's counted in the wrong try
// shows.
fn World.redoing(size: Size, retries: Size, max_crashes: Size) -> World {
  var failures = List<Failure>()
  for rank in 0..size {
    failures.push(Failure { rank, step: 1, check: "{rank}.1.2", tries: :range(2, 2) })
    failures.push(Failure { rank, step: 2, check: "{rank}.2.1" })
  }

  policy = Policy { steps: 2, retries }
  World { job: Cluster(size, policy, failures), policy, max_crashes, failures }
}

// Time may be up at any moment, or never.
fn World.timed(take self) -> World { World { ..self, has_time_limit: true } }

// The events that have to happen sooner or later.
fn World.due(self) -> List<Event> {
  var events = List<Event>()
  for rank in @job.survivors() {
    process = @job.nodes[rank]
    if not process.has_voted and not process.has_stopped() { events.push(:vote(rank)) }
    for casualty in @job.crashed.iter() {
      if not process.dead.has(casualty) { events.push(:notify(rank, casualty)) }
    }
  }

  for id, message in @job.in_flight {
    if @job.is_alive(message.sender) and @can_matter(message) { events.push(:deliver(id)) }
  }

  events
}

// The messages from the dead, which may arrive at any time or never.
fn World.stragglers(self) -> List<Event> {
  @job.in_flight.filter_map((id, message) => {
    if @job.crashed.has(message.sender) and @can_matter(message) { Event.deliver(id) } else { none }
  })
}

fn World.crashes(self) -> List<Event> {
  if @job.crashed.count() >= @max_crashes { return [] }
  @job.survivors().map(rank => Event.crash(rank))
}

fn World.time_limits(self) -> List<Event> {
  if @has_time_limit and @under_way is none { [:reach_time_limit] } else { [] }
}

fn World.can_matter(self, message: Message) -> Bool { @job.is_alive(message.recipient) }

fn World.apply(edit self, event: Event) {
  match event {
    :vote(rank) => _ = @job.vote(rank)
    :notify(rank, casualty) => _ = @job.notify(rank, casualty)
    :deliver(id) => _ = @job.deliver(id)
    :crash(rank) => @job.crash(rank)
    :reach_time_limit => {
      @under_way = @job.returned.map(decisions => Size(decisions.size + 1)).max()
      @job.reach_time_limit()
    }
  }

  if @under_way is some(last) { expect @job.votes_cast.all(round => round <= last) }
}

fn checks_key(checks: Checks) -> Text { checks.keys().sorted().join(",") }

fn decision_key(decision: Decision) -> Text {
  outcome = "{checks_key(decision.failed)} {decision.casualties} {decision.was_time_up}"
  "{decision.round} {decision.attempt} {outcome}"
}

// Two worlds with the same key have the same futures.
fn World.key(self) -> Text {
  var parts: List<Text> = ["under way: {@under_way else 0}"]
  for rank in @job.survivors() {
    process = @job.nodes[rank]
    returned = @job.returned[rank].map(decision => decision_key(decision))
    neighbors = (process.informed.keys().sorted(), process.heard.keys().sorted())
    vote = (process.has_voted, checks_key(process.failed), process.reported_to else -1)
    parts.push("{rank} {process.dead} {returned} {neighbors} {vote}")
  }

  for _, message in @job.in_flight {
    if not @can_matter(message) { continue }
    votes = message.votes.map(checks => checks_key(checks)) else "-"
    route = "{message.sender}>{message.recipient}"
    parts.push("{route} {message.dead} {decision_key(message.latest)} {message.next} {votes}")
  }

  parts.sorted().join("|")
}

// Checks every state that the world can reach.
fn explore(take start: World) {
  var seen = Set<Text>(), pending: List<World> = [start]
  while pending.pop() is some(world) {
    expect_safe(world.job, world.policy, world.failures)
    due = world.due()
    if due.is_empty() { expect_stopped(world.job, world.policy) }
    for event in due + world.stragglers() + world.crashes() + world.time_limits() {
      var next = copy world
      next.apply(event)
      if seen.put(next.key()) { pending.push(next) }
    }
  }
}

test "three processes keep every rule for three steps, in every order, whoever dies" {
  explore(World(size: 3, steps: 3, max_crashes: 3))
}

test "four processes keep every rule for two steps, in every order, whoever dies" {
  set_time_limit(120s)
  explore(World(size: 4, steps: 2, max_crashes: 4))
}

test "five processes keep every rule for a step, in every order, if up to two die" {
  set_time_limit(120s)
  explore(World(size: 5, steps: 1, max_crashes: 2))
}

test "three processes that redo steps keep every rule, in every order, whoever dies" {
  explore(World.redoing(size: 3, retries: each(0, 1), max_crashes: 3))
}

test "four processes that redo steps keep every rule, in every order, if up to two die" {
  set_time_limit(120s)
  explore(World.redoing(size: 4, retries: 0, max_crashes: 2))
}

test "three processes keep every rule, in every order, whoever dies and whenever time is up" {
  set_time_limit(120s)
  explore(World(size: 3, steps: 3, max_crashes: 3).timed())
  explore(World.redoing(size: 3, retries: 1, max_crashes: 3).timed())
}

test "four processes keep every rule, in every order, if one dies and whenever time is up" {
  set_time_limit(120s)
  explore(World(size: 4, steps: 3, max_crashes: 1).timed())
}

type JobSize = Int where 1 <= it <= 20

// Checks the states along one random order of events.
fn wander(take world: World, edit rng: random.Rng) {
  loop {
    due = world.due()
    if due.is_empty() { break }

    // Low ranks are the roots and the inner nodes, so half of the crashes go to the lowest alive.
    crashes = world.crashes()
    choices = if rng.below(8) > 0 or crashes.is_empty() {
      due + world.stragglers()
    } else if rng.below(2) == 0 {
      [crashes[0]]
    } else {
      crashes
    }

    world.apply(choices[rng.below(choices.size)])
    expect_safe(world.job, world.policy, world.failures)
  }

  expect_stopped(world.job, world.policy)
}

test "larger jobs keep every rule, in random orders" (size: JobSize, seed: u32) {
  var rng = random.new(seed)
  wander(World(size, steps: 3, max_crashes: rng.below(size + 1)), edit rng)
}

test "larger jobs that redo steps keep every rule, in random orders" (size: JobSize, seed: u32) {
  var rng = random.new(seed)
  wander(World.redoing(size, retries: rng.below(3), max_crashes: rng.below(size + 1)), edit rng)
}
