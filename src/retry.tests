// Lists the tries that are made, and how they end. Each letter is a result: k for kept, c for a new
// casualty, f for a failed check, and b for both.
fn course(policy: Policy, results: Str) -> Text {
  var next = Try {}, made = ""
  for letter in results.bytes {
    expect policy.allows(next)
    made.add("{next.step}.{next.number} ")
    next = policy.after(next, letter is 'f' | 'b', letter is 'c' | 'b')
  }

  if policy.allows(next) { return "{made}goes on" }
  if policy.gives_up_before(next) { "{made}gives up" } else { "{made}finishes" }
}

test "without retries, each step has one try whatever comes of it" {
  expect course(Policy { steps: 4 }, "fcbk") == "1.1 2.1 3.1 4.1 finishes"
}

test "a try that's only discarded for casualties is redone for free" {
  expect course(Policy { steps: 2, retries: 0 }, "cckck") == "1.1 1.2 1.3 2.1 2.2 finishes"
  expect course(Policy { steps: 1, retries: 1 }, "fcc") == "1.1 1.2 1.3 goes on"
}

test "a failed check uses a retry, with or without a casualty" {
  expect course(Policy { steps: 1, retries: 0 }, each("f", "b")) == "1.1 gives up"
  expect course(Policy { steps: 3, retries: 2 }, "bcff") == "1.1 1.2 1.3 1.4 gives up"
}

test "each step has its own retries, and can't save them for the next" {
  expect course(Policy { steps: 2, retries: 1 }, "fkfk") == "1.1 1.2 2.1 2.2 finishes"
  expect course(Policy { steps: 2, retries: 1 }, "kff") == "1.1 2.1 2.2 gives up"
}
