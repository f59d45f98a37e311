// What to simulate.
import ./timeline { Tick }
import ./tree { Rank }

// 32 bits keep sums and products of ticks far from overflowing.
pub type Count = Int where 0 <= it <= 0xffff_ffff
pub type Positive = Int where 1 <= it <= 0xffff_ffff

pub data Crash { rank: Rank, tick: Tick }

// One process's check that fails in one step.
pub data Failure { rank: Rank, step: Size, check: Text }

// Each delay is drawn anew every time, from one tick up to the number here.
pub data Plan {
  size: Positive,
  steps: Positive = 1,
  seed: Int = 1,
  work: Positive = 1,  // From the start of a step to a process's vote.
  latency: Positive = 1,
  notice_delay: Positive = 1,
  failures: List<Failure> = [],
  crashes: List<Crash> = [],
  random_crashes: Count = 0,  // Of processes that aren't in `crashes`.
}
