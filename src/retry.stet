// Which try a process makes next, and when it stops.

// One whole vote on a step. Steps count from 1, and so do the tries within each.
pub data Try {
  step: Size = 1,
  number: Size = 1,
  retries_used: Size = 0,  // How many of the step's earlier tries had a failed check.
}

pub data Policy {
  steps: Size,
  retries: Size? = none,  // For each step. With none, a discarded step isn't redone.
}

// `next` is the try that comes after `last`, given how that went.
pub spec fn Policy.follows(self, next: Try, last: Try, has_failed: Bool, is_kept: Bool) -> Bool {
  if is_kept or @retries is none {
    next.step == last.step + 1 and next.number == 1 and next.retries_used == 0
  } else {
    next.step == last.step
      and next.number == last.number + 1
      and next.retries_used == last.retries_used + Int(has_failed)
  }
}

// Returns the try that's wanted after `last`. It's only made if the policy `allows` it.
pub fn Policy.after(self, last: Try, has_failed: Bool, has_new_casualty: Bool) -> Try {
  claim @follows(result, last, has_failed, not has_failed and not has_new_casualty)

  if @retries is none or not (has_failed or has_new_casualty) { return Try { step: last.step + 1 } }
  redone = Try { ..last, number: last.number + 1 }
  if has_failed { Try { ..redone, retries_used: last.retries_used + 1 } } else { redone }
}

pub fn Policy.gives_up_before(self, next: Try) -> Bool {
  @retries is some(limit) and next.retries_used > limit
}

pub fn Policy.allows(self, next: Try) -> Bool { next.step <= @steps and not @gives_up_before(next) }

// Without retries, a step has only one try, which goes by the step's name.
pub fn Policy.name(self, attempt: Try) -> Text {
  if @retries is none { "step {attempt.step}" } else { "step {attempt.step} try {attempt.number}" }
}
