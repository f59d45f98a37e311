// Which of some sample tries of step 2 a `--fail` covers.
fn tries_failed(text: Str) -> List<Size>? {
  failure = try Failure.read(text)
  samples: List<Size> = [1, 2, 3, 4, 4294967295, 4294967296]
  for step in [1, 3] {
    expect samples.all(number => not failure.is_in(Try { step, number }))
  }

  expect Failure.read("{failure}") == failure
  samples.filter(number => failure.is_in(Try { step: 2, number }))
}

test "a failure is in the tries that it names, or else in the first" {
  expect tries_failed("17:2:mass") == [1]
  expect tries_failed("17:2:mass:2") == [2]
  expect tries_failed("17:2:mass:3-3") == [3]
  expect tries_failed("17:2:mass:1-3") == [1, 2, 3]
  expect tries_failed("17:2:mass:4-4294967295") == [4, 4294967295]
  expect tries_failed("17:2:mass:all") == [1, 2, 3, 4, 4294967295, 4294967296]
  expect tries_failed("17:2:all") == [1]
}

test "any other fourth part is refused" {
  numbers = ["", "0", "+1", " 1", "1.0", "1,2", "4294967296", "99999999999999999999"]
  ranges = ["3-2", "0-2", "-", "-1", "1-", "1--2", "1-2-3", "1-4294967296", "1-all"]
  for tries in numbers { expect Failure.read("17:2:mass:{tries}") is none }
  for tries in ranges { expect Failure.read("17:2:mass:{tries}") is none }
  for tries in ["ALL", "none", "1:", "1:2"] { expect Failure.read("17:2:mass:{tries}") is none }
}
