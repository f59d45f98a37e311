// Compares the summary with one that's worked out from what happened in the run.
import ./history { History, Record }
import ./oracle { Move, fails_in, move_after }
import ./plan { Count, Failure, Plan }
import ./random_plans { random_plan, random_plan_with_retries, random_plan_with_time_limit }

// Reads back a list such as "0 2-4".
fn read_ranks(text: Str) -> List<Int> {
  var ranks = List<Int>()
  if text == "none" { return ranks }
  for run in text.words() {
    ends = run.split('-').map(end => end.to_int() else panic("{run} isn't a range"))
    for rank in ends[0]..=ends[ends.size - 1] { ranks.push(rank) }
  }

  ranks
}

fn after(line: Str, label: Str) -> Str {
  line.strip_prefix(label) else panic("{line} doesn't begin with {label}")
}

fn expected_verdict(checks: Int, casualties: Int) -> Text {
  failed = if checks == 1 { "1 failed check" } else { "{checks} failed checks" }
  dead = if casualties == 1 { "1 new casualty" } else { "{casualties} new casualties" }
  match (checks, casualties) {
    (0, 0) => "keep"
    (_, 0) => "discard ({failed})"
    (0, _) => "discard ({dead})"
    else => "discard ({failed}, {dead})"
  }
}

// A run that somebody survived. Its methods work out what the summary should say.
data Run { simulation: Simulation, record: Record, decisions: List<Frozen<Decision>> }

fn Run.everyone(self) -> List<Int> { List.filled_by(@simulation.plan.size, rank => Int(rank)) }

// The casualties of a round. The job starts with an empty round 0.
fn Run.listed(self, round: Size) -> List<Int> {
  @everyone().filter(rank => round > 0 and @decisions[round - 1].casualties.has(rank))
}

fn Run.checks(self, round: Size) -> List<Text> { @decisions[round - 1].failed.keys().sorted() }

fn Run.verdict(self, round: Size) -> Text {
  earlier = @listed(round - 1)
  expected_verdict(@checks(round).size, @listed(round).count(rank => not earlier.has(rank)))
}

// When the last process returned from a round.
fn Run.end(self, round: Size) -> Tick {
  @everyone().filter_map(rank => @record.returns.get((rank, round))?.tick).max() else 0
}

fn Run.move_after(self, round: Size) -> Move {
  move_after(@decisions[..round], @simulation.plan.policy())
}

fn Run.discarded(self) -> List<Size> {
  List
    .filled_by(@decisions.size, index => Size(index + 1))
    .filter(round => @verdict(round) != "keep")
}

fn Run.kept_count(self) -> Size { @decisions.size - @discarded().size }

// `block` starts with the round's four lines.
fn Run.expect_true_try(self, round: Size, block: [Str]) {
  :vote(step, number) = @move_after(round - 1) else panic("round {round} is one too many")
  has_retries = @simulation.plan.retries is not none
  heading = if has_retries { "step {step} try {number}" } else { "step {round}" }
  expect block[0] == "{heading}: {@verdict(round)}"

  checks = @checks(round)
  expect after(block[1], "  failed checks: ")
    == if checks.is_empty() { "none" } else { checks.join(" ") }
  expect read_ranks(after(block[2], "  casualties:    ")) == @listed(round)

  depth = @simulation.costs[round].depth
  expect block[3] == "  message depth: {depth}, done at tick {@end(round)}"
  expect @end(round) >= @end(round - 1)
}

// All that were still in the job voted, and none failed a check.
fn Run.expect_safe_to_keep(self, round: Size) {
  listed = @listed(round - 1)
  move = @move_after(round - 1)
  expect @everyone().all(rank => listed.has(rank) or @record.votes.has((rank, round)))
  expect @simulation.plan.failures.all(
    failure => not fails_in(failure, move) or listed.has(failure.rank)
  )
}

// With retries a step is done once it's kept, and without them once it's tried.
fn Run.steps_done(self) -> Size {
  if @simulation.plan.retries is none { @decisions.size } else { @kept_count() }
}

// Takes the last line off `lines`, if the job stopped short.
fn Run.expect_true_ending(self, ending: Ending, edit lines: List<Str>) {
  plan = @simulation.plan
  last = @decisions.size
  next_step = @steps_done() + 1
  match @move_after(last) {
    :finish => expect ending is :finished and @steps_done() == plan.steps
    :give_up(_) => {
      expect ending is :gave_up(_, _) and next_step <= plan.steps
      expect lines.pop() == "gave up on step {next_step}: {@checks(last).join(" ")}"
    }
    :run_out_of_time(_) => {
      expect ending is :out_of_time(_)
      expect plan.time_limit is some(limit) and @end(last) >= limit
      expect next_step <= plan.steps and lines.pop() == "out of time: resume at step {next_step}"
    }
    :vote(_, _) => panic("the survivors stopped with a try left to make")
  }
}

fn Run.totals(self) -> Text {
  ticks_lost = @discarded().sum(round => @end(round) - @end(round - 1))
  tries = @decisions.size
  steps = "steps kept: {@kept_count()} of {@simulation.plan.steps}"
  "{steps}, tries: {tries}, ticks lost: {ticks_lost} of {@end(tries)}"
}

// The lines count the survivors, and then name any of the dead that the last try didn't list.
fn Run.expect_true_head_count(self, lines: [Str]) {
  size = @simulation.plan.size
  messages = @record.trips.size.with_noun("message", "messages")
  expect lines[0] == "{size - @record.crashes.size} of {size} survived and agreed, with {messages}"

  listed = @listed(@decisions.size)
  late = @everyone().filter(rank => @record.crashes.has(rank) and not listed.has(rank))
  expect late.all(rank => @record.votes.has((rank, @decisions.size)))
  expect lines.size == if late.is_empty() { 1 } else { 2 }
  if lines.get(1) is some(line) {
    expect read_ranks(after(line, "crashed after voting in the last step, and not listed: "))
      == late
  }
}

fn expect_true_summary(plan: Plan) {
  History { simulation, record } = History.of(plan)
  survivors = List.filled_by(plan.size, rank => rank).filter(rank => not record.crashes.has(rank))
  expect (Ending.of(simulation.job) is none) == survivors.is_empty()

  ending = Ending.of(simulation.job) else return
  lines = summary(simulation, ending).lines()
  decisions = simulation.job.returned[survivors[survivors.size - 1]]
  run = Run { simulation, record, decisions }
  for round in 1..=decisions.size {
    run.expect_true_try(round, lines[4 * (round - 1)..])
    if run.verdict(round) == "keep" { run.expect_safe_to_keep(round) }
  }

  var closing = copy lines[4 * decisions.size..]
  run.expect_true_ending(ending, edit closing)
  if plan.retries is not none { expect closing.pop() == run.totals() }
  run.expect_true_head_count(closing)
}

test "the summary says what happened" (seed: u32) { expect_true_summary(random_plan(seed)) }

test "the summary says what happened with retries" (seed: u32) {
  expect_true_summary(random_plan_with_retries(seed))
}

test "the summary says what happened with a time limit" (seed: u32) {
  expect_true_summary(random_plan_with_time_limit(seed))
}

test "the summary says what happened when kept and discarded steps are mixed" {
  retries = each<Count?>(none, 0)
  for seed in 0..100 {
    expect_true_summary(Plan {
      size: 9,
      steps: 8,
      retries,
      seed,
      latency: 3,
      notice_delay: 5,
      random_crashes: 4,
    })
  }
}

// The checks that `--fail` would accept, of those with these names.
fn accepted(names: [Text]) -> Checks {
  Set.of(names.filter_map(name => Failure.read("0:1:{name}")?.check))
}

test "a list of failed checks never reads like a different one" (names: List<Text>) {
  failed = accepted(names)
  printed = flags(failed)

  // The names that are likeliest to pass for this list are the list's own text, and its words.
  for lookalike in [accepted([printed]), accepted(printed.words().map(word => Text(word)))] {
    expect (flags(lookalike) == printed) == (lookalike == failed)
  }
}
