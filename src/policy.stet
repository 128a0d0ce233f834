// The operations engineers' table: who is authoritative about each step, and how long to wait.
import ./messages { Participant, Step }

pub type Authorities = List<Participant> where not it.is_empty()
pub type Delay = Duration where it > 0s

pub data StepPolicy {
  authorities: Authorities,
  inquire_after: Delay,   // From the start of the step to the first inquiry.
  inquire_every: Delay,   // From one inquiry to the next.
  escalate_after: Delay,  // From the start of the step until a person has to look.
}

pub data Policy { debit: StepPolicy, credit: StepPolicy, reversal: StepPolicy }

pub fn Policy.for_step(self, step: Step) -> read StepPolicy {
  match step {
    :debit => @debit
    :credit => @credit
    :reversal => @reversal
  }
}
