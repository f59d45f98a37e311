// The lines that --trace prints, one for each thing that happens in a run.
import ./node { Decision, Message }
import ./report { flags, ranges }
import ./retry { Policy, Try }
import ./timeline { Tick }
import ./tree { Rank }

// What a trace says of a message. One that isn't a report only passes on a try's decision.
pub type Parcel { sender: Rank, recipient: Rank, attempt: Try, is_report: Bool }

pub fn Parcel.of(message: Message) -> Parcel {
  is_report = message.votes is not none
  attempt = if is_report { message.next } else { message.latest.attempt }
  Parcel { sender: message.sender, recipient: message.recipient, attempt, is_report }
}

pub type Fate = accepted | ignored | lost | undeliverable

pub type Happening =
  | voted(Rank, Try)
  | crashed(Rank)
  | noticed(Rank, casualty: Rank)
  | carried(Parcel, Fate)
  | returned(Rank, Frozen<Decision>)

pub fn line(tick: Tick, happening: Happening, policy: Policy) -> Text {
  description = match happening {
    :voted(rank, attempt) => "{rank} votes in {policy.name(attempt)}"
    :crashed(rank) => "{rank} crashes"
    :noticed(rank, casualty) => "{rank} is told that {casualty} crashed"
    :carried(parcel, fate) => journey(parcel, fate, policy)
    :returned(rank, decision) => {
      outcome = "failed checks {flags(decision.failed)}, casualties {ranges(decision.casualties)}"
      "{rank} returns from {policy.name(decision.attempt)}: {outcome}"
    }
  }

  "tick {tick}: {description}"
}

fn journey(parcel: Parcel, fate: Fate, policy: Policy) -> Text {
  kind = if parcel.is_report { "report" } else { "decision" }
  what = "{parcel.sender}'s {kind} on {policy.name(parcel.attempt)}"
  match fate {
    :accepted => "{parcel.recipient} gets {what}"
    :ignored => "{parcel.recipient} ignores {what}, knowing of the crash"
    :lost => "{what} is lost on its way to {parcel.recipient}"
    :undeliverable => "{what} finds {parcel.recipient} dead"
  }
}

test "a message's line says what became of it" {
  (fate, text) = each(
    (Fate.accepted, "1 gets 4's report on step 2"),
    (Fate.ignored, "1 ignores 4's report on step 2, knowing of the crash"),
    (Fate.lost, "4's report on step 2 is lost on its way to 1"),
    (Fate.undeliverable, "4's report on step 2 finds 1 dead"),
  )

  parcel = Parcel { sender: 4, recipient: 1, attempt: Try { step: 2 }, is_report: true }
  expect line(9, :carried(parcel, fate), Policy { steps: 2 }) == "tick 9: {text}"
}
