// What to simulate.
import ./retry { Policy, Try }
import ./tree { Rank }

// 32 bits keep any one delay within a Size, even the span of a step's random crashes.
pub type Count = Int where 0 <= it <= 0xffff_ffff
pub type Positive = Int where 1 <= it <= 0xffff_ffff

pub data Crash { rank: Rank, tick: Size }

pub Crash is Shown {
  fn text(self) -> Text { "{@rank}:{@tick}" }
}

pub Crash is FromText {
  misfit = "must be RANK:TICK, as in 0:250"

  fn read(text: Str) -> Crash? {
    [rank, tick] = text.split(':').list() else return none
    Crash { rank: try read_count(rank), tick: try read_count(tick) }
  }
}

// Some of a step's tries. A range includes both ends.
pub type Tries = range(first: Positive, last: Positive) | all

// One process's check that fails in one step. If it names no tries, it fails in the first.
pub data Failure { rank: Rank, step: Size, check: Text, tries: Tries? = none }

pub fn Failure.is_in(self, attempt: Try) -> Bool {
  @step == attempt.step and match @tries {
    none => attempt.number == 1
    some(:range(first, last)) => first <= attempt.number <= last
    some(:all) => true
  }
}

pub Failure is Shown {
  fn text(self) -> Text {
    tries = match @tries {
      none => ""
      some(:range(first, last)) => ":{first}-{last}"
      some(:all) => ":all"
    }

    "{@rank}:{@step}:{@check}{tries}"
  }
}

pub Failure is FromText {
  misfit =
    "must be RANK:STEP:CHECK, as in 17:1:mass, where CHECK has letters, digits or _ and isn't none"
      + ". With --retries it may end in :2, :1-3 or :all, for tries from 1 to 4294967295"

  fn read(text: Str) -> Failure? {
    parts = text.split(':').list()
    [rank, step, check, ..] = parts else return none
    if parts.size > 4 or not is_check_name(check) { return none }
    tries = if parts.get(3) is some(named) { some(try read_tries(named)) } else { none }
    Failure { rank: try read_count(rank), step: try read_count(step), check, tries }
  }
}

fn read_count(text: Str) -> Count? { Count.of(try text.parse_digits(10)) }

fn read_tries(text: Str) -> Tries? {
  if text == "all" { return :all }
  (from, to) = text.cut('-')
  first = try Positive.of(try read_count(from))
  last = try Positive.of(try read_count(to else from))
  if first <= last { :range(first, last) } else { none }
}

// "none" is what's printed when no check failed.
fn is_check_name(name: Str) -> Bool {
  name != "none"
    and not name.is_empty()
    and name.bytes.all(c => c.is_letter() or c.is_digit() or c == '_')
}

// Each delay is drawn anew every time, from one tick up to the number here.
pub data Plan {
  size: Positive,
  steps: Positive = 1,
  retries: Count? = none,
  time_limit: Count? = none,  // Time is up from the start of this tick.
  seed: Int = 1,
  work: Positive = 1,  // From the start of a try to a process's vote.
  latency: Positive = 1,
  notice_delay: Positive = 1,
  failures: List<Failure> = [],
  crashes: List<Crash> = [],
  random_crashes: Count = 0,  // Of processes that aren't in `crashes`.
}

pub fn Plan.policy(self) -> Policy { Policy { steps: @steps, retries: @retries } }

// Says what's wrong with a plan that asks for something that can't happen.
pub fn Plan.problem(self) -> LogLine? {
  last = @size - 1
  if @crashes.first_where(crash => crash.rank > last) is some(crash) {
    return "rank {crash.rank} can't crash, since the ranks are 0 to {last}"
  }

  if @failures.first_where(failure => failure.rank > last) is some(failure) {
    return "rank {failure.rank} can't fail a check, since the ranks are 0 to {last}"
  }

  if @failures.first_where(failure => not 1 <= failure.step <= @steps) is some(failure) {
    return "no check can fail in step {failure.step}, since the steps are 1 to {@steps}"
  }

  if @retries is none and @failures.any(failure => failure.tries is not none) {
    return "--fail can only name tries with --retries"
  }

  spared = @size - Set.of(@crashes.map(crash => crash.rank)).size
  if @random_crashes > spared {
    return "{@random_crashes} can't crash at random, since only {spared} may be chosen"
  }

  none
}
