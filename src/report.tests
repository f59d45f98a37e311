// Compares the summary with one that's worked out from what happened in the run.
import ./history { History }
import ./oracle { fails_in, move_after }
import ./plan { Count, Failure, Plan }
import ./random_plans { random_plan, random_plan_with_retries, random_plan_with_time_limit }

// Reads back a list such as "0 2-4".
fn read_ranks(text: Str) -> List<Int> {
  var ranks = List<Int>()
  if text == "none" { return ranks }
  for run in text.words() {
    ends = run.split('-').map(end => end.to_int() else panic("{run} isn't a range"))
    for rank in ends[0]..=ends[ends.size - 1] { ranks.push(rank) }
  }

  ranks
}

fn after(line: Str, label: Str) -> Str {
  line.strip_prefix(label) else panic("{line} doesn't begin with {label}")
}

fn expected_verdict(checks: Int, casualties: Int) -> Text {
  failed = if checks == 1 { "1 failed check" } else { "{checks} failed checks" }
  lost = if casualties == 1 { "1 new casualty" } else { "{casualties} new casualties" }
  match (checks, casualties) {
    (0, 0) => "keep"
    (_, 0) => "discard ({failed})"
    (0, _) => "discard ({lost})"
    else => "discard ({failed}, {lost})"
  }
}

fn expect_true_summary(plan: Plan) {
  History { simulation, record } = History.of(plan)
  everyone = List.filled_by(plan.size, rank => Int(rank))
  survivors = everyone.filter(rank => not record.crashes.has(rank))
  summary = agreed(simulation)
  expect (summary is none) == survivors.is_empty()

  lines = (summary else return).lines()
  decisions = simulation.job.returned[survivors[survivors.size - 1]]
  var listed = List<Int>(), ends: List<Tick> = [0], discarded = List<Size>()
  for index, decision in decisions {
    round = index + 1
    move = move_after(decisions[..index], plan.policy())
    :vote(step, number) = move else panic("round {round} is one too many")
    heading = if plan.retries is none { "step {round}" } else { "step {step} try {number}" }
    block = lines[4 * index..]
    casualties = everyone.filter(rank => decision.casualties.has(rank))
    checks = decision.failed.keys().sorted()
    new_count = casualties.count(rank => not listed.has(rank))
    expect block[0] == "{heading}: {expected_verdict(checks.size, new_count)}"
    expect after(block[1], "  failed checks: ")
      == if checks.is_empty() { "none" } else { checks.join(" ") }
    expect read_ranks(after(block[2], "  casualties:    ")) == casualties

    end = everyone.filter_map(rank => record.returns.get((rank, round))?.tick).max() else 0
    expect block[3] == "  message depth: {simulation.costs[round].depth}, done at tick {end}"
    expect end >= ends[index]
    ends.push(end)

    // Keeping a try is safe: all that were still in the job voted, and none failed a check.
    if block[0].ends_with("keep") {
      expect everyone.all(rank => listed.has(rank) or record.votes.has((rank, round)))
      expect plan.failures.all(failure => not fails_in(failure, move) or listed.has(failure.rank))
    } else {
      discarded.push(round)
    }

    listed = casualties
  }

  var ending = copy lines[4 * decisions.size..]
  has_given_up = move_after(decisions, plan.policy()) is :give_up(_)
  expect simulation.job.has_given_up() == has_given_up

  // With retries the job resumes after its kept steps, and without them after all that it tried.
  kept = decisions.size - discarded.size
  done = if plan.retries is none { decisions.size } else { kept }
  is_out_of_time = move_after(decisions, plan.policy()) is :run_out_of_time(_)
  expect (simulation.job.resume_step() is not none) == is_out_of_time
  if is_out_of_time {
    expect plan.time_limit is some(limit) and ends[decisions.size] >= limit
    expect done < plan.steps and ending.pop() == "out of time: resume at step {done + 1}"
  }

  if has_given_up {
    checks = decisions[decisions.size - 1].failed.keys().sorted()
    expect ending.pop() == "gave up on step {kept + 1}: {checks.join(" ")}"
  }

  if plan.retries is none {
    expect (decisions.size == plan.steps) != is_out_of_time
  } else {
    lost = discarded.sum(round => ends[round] - ends[round - 1])
    ticks = "ticks lost: {lost} of {ends[decisions.size]}"
    expect ending.pop() == "steps kept: {kept} of {plan.steps}, tries: {decisions.size}, {ticks}"
    expect (kept == plan.steps) != (has_given_up or is_out_of_time)
  }

  messages = record.trips.size.with_noun("message", "messages")
  expect ending[0] == "{survivors.size} of {plan.size} survived and agreed, with {messages}"

  late = everyone.filter(rank => record.crashes.has(rank) and not listed.has(rank))
  expect late.all(rank => record.votes.has((rank, decisions.size)))
  expect ending.size == if late.is_empty() { 1 } else { 2 }
  if ending.get(1) is some(line) {
    expect read_ranks(after(line, "crashed after voting in the last step, and not listed: "))
      == late
  }
}

test "the summary says what happened" (seed: u32) { expect_true_summary(random_plan(seed)) }

test "the summary says what happened with retries" (seed: u32) {
  expect_true_summary(random_plan_with_retries(seed))
}

test "the summary says what happened with a time limit" (seed: u32) {
  expect_true_summary(random_plan_with_time_limit(seed))
}

test "the summary says what happened when kept and discarded steps are mixed" {
  retries = each<Count?>(none, 0)
  for seed in 0..100 {
    expect_true_summary(Plan {
      size: 9,
      steps: 8,
      retries,
      seed,
      latency: 3,
      notice_delay: 5,
      random_crashes: 4,
    })
  }
}

// The checks that `--fail` would accept, of those with these names.
fn accepted(names: [Text]) -> Checks {
  Set.of(names.filter_map(name => Failure.read("0:1:{name}")?.check))
}

test "a list of failed checks never reads like a different one" (names: List<Text>) {
  failed = accepted(names)
  printed = flags(failed)

  // The names that are likeliest to pass for this list are the list's own text, and its words.
  for lookalike in [accepted([printed]), accepted(printed.words().map(word => Text(word)))] {
    expect (flags(lookalike) == printed) == (lookalike == failed)
  }
}
