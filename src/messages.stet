// What the participants, and the payments company itself, can say about a payment.

pub type Participant = sending_bank | network | receiving_bank | settlement

pub type Step = debit | credit | reversal

// Only `succeeded` and `failed` are answers. The others are ways of not knowing.
pub type Status = succeeded | failed | pending | timeout | not_found

pub type Answer = Status where it is :succeeded | :failed

// A payment's attempts are numbered from 1, so that one which nobody has mentioned shows as a gap.
pub type AttemptNumber = Int where it >= 1

pub fn parse_attempt(text: Str) -> AttemptNumber? { AttemptNumber.of(try text.to_int()) }

pub type Event =
  | reported(Participant, Status)
  | requested  // The company asked for the step to be carried out.
  | inquired   // The company asked what became of the step.

// One fact about one step of a payment's attempt. `at` is when it happened, not when it arrived.
pub data Message { attempt: AttemptNumber, step: Step, event: Event, at: Moment }
