// Writes an assessment for a person to read.
import time
import ./payments { Assessment }
import ./schedule { FollowUp }

// One line for the payment, and one more for each contradiction.
pub fn as_text(id: Str, assessment: Assessment) -> Text {
  var text = "{id} {assessment.standing} {assessment.action}: {advice(assessment)}\n"
  for attempt in assessment.attempts {
    for contradiction in attempt.contradictions {
      text.add("  attempt {attempt.number}: {contradiction.explanation}\n")
    }
  }

  text
}

fn advice(assessment: Assessment) -> Text {
  attempt = "attempt {assessment.attempt}"
  match (assessment.action, assessment.follow_up) {
    (:done, _) => "{attempt} reached the payee"
    (:retry, _) => "{attempt} may be sent"
    (:reverse, _) => "return the debit of {attempt} to the payer"
    (:escalate, none) => "a person must look at {attempt}"
    (:escalate, some(next)) =>
      "a person must look at the {next.step} of {attempt}, since {time.format(next.escalate_at)}"
    (:wait | :inquire, some(next)) => "{next.step} of {attempt}, {plan(next)}"
    (:wait | :inquire, none) => panic("a wait or an inquiry has a follow-up")
  }
}

fn plan(next: FollowUp) -> Text {
  escalation = "escalate at {time.format(next.escalate_at)}"
  inquire_at = next.inquire_at else return escalation
  "ask {next.ask.map(from => from.name).join(" and ")} at {time.format(inquire_at)}, {escalation}"
}
