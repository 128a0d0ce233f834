// What several modules' tests share: a table, the files' headers, and short ways to write messages
// and to assess them.
import ./actions { Action }
import ./attempts { Standing }
import ./messages { AttemptNumber, Event, Message, Participant, Status, Step }
import ./payments { Assessment, Payment }
import ./policy { Policy, StepPolicy }
import ./rulings { Ruling, Trouble, Vote }

pub fn sample_policy() -> Policy {
  Policy {
    debit: StepPolicy {
      authorities: [:sending_bank, :settlement],
      inquire_after: 1m,
      inquire_every: 5m,
      escalate_after: 60m,
    },
    credit: StepPolicy {
      authorities: [:receiving_bank, :settlement],
      inquire_after: 2m,
      inquire_every: 10m,
      escalate_after: 120m,
    },
    reversal: StepPolicy {
      authorities: [:sending_bank],
      inquire_after: 3m,
      inquire_every: 15m,
      escalate_after: 180m,
    },
  }
}

pub const messages_header = "payment,attempt,from,step,status,at"
pub const rulings_header = "payment,attempt,ruling,by"

pub fn minute(count: Int) -> Moment { Moment.epoch() + count * 1m }

pub fn logged(step: Step, event: Event, at: Int = 0, attempt: AttemptNumber = 1) -> Message {
  Message { attempt, step, event, at: minute(at) }
}

pub fn said(
  from: Participant,
  step: Step,
  status: Status,
  at: Int = 0,
  attempt: AttemptNumber = 1,
) -> Message {
  logged(step, :reported(from, status), at, attempt)
}

// These three come from an authority on their step.
pub fn debit(status: Status, at: Int = 0, attempt: AttemptNumber = 1) -> Message {
  said(:sending_bank, :debit, status, at, attempt)
}

pub fn credit(status: Status, at: Int = 0, attempt: AttemptNumber = 1) -> Message {
  said(:receiving_bank, :credit, status, at, attempt)
}

pub fn reversal(status: Status, at: Int = 0, attempt: AttemptNumber = 1) -> Message {
  said(:sending_bank, :reversal, status, at, attempt)
}

// The votes that put a ruling in force.
pub fn agreed(ruling: Ruling, attempt: AttemptNumber = 1) -> List<Vote> {
  [Vote { attempt, ruling, by: "op1" }, Vote { attempt, ruling, by: "op2" }]
}

pub fn every_ruling() -> List<Ruling> {
  var all = Trouble.all.map(trouble => Ruling.close(trouble))
  for step in Step.all {
    for from in Participant.all {
      all.push(:overrule(from, step, :succeeded))
      all.push(:overrule(from, step, :failed))
    }
  }

  all
}

// Records the messages, then the votes, and then the messages that arrive later. `now` is a minute.
pub fn assessed(
  messages: [Message],
  now: Int = 0,
  votes: [Vote] = [],
  later: [Message] = [],
  policy: Policy = sample_policy(),
) -> Assessment {
  var payment = Payment.of(messages)
  for vote in votes { payment.rule(vote, policy) }
  for message in later { payment.record(message) }
  payment.assess(policy, minute(now))
}

pub fn verdict(
  messages: [Message],
  now: Int = 0,
  votes: [Vote] = [],
  later: [Message] = [],
) -> (Standing, Action, Int) {
  assessment = assessed(messages, now, votes, later)
  (assessment.standing, assessment.action, assessment.attempt)
}

// A generated message. There are few attempts and times, so that messages often meet and tie.
pub data Drawn { attempt: SmallNumber, step: Step, event: Event, at: Minutes }

pub type SmallNumber = Int where 1 <= it <= 3
pub type Minutes = Int where 0 <= it <= 200

pub fn Drawn.message(self) -> Message {
  Message { attempt: @attempt, step: @step, event: @event, at: minute(@at) }
}
