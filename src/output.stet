// Writes an assessment for a person or a program to read.
import json { Json }
import time
import ./actions { Action }
import ./advice { AttemptSummary }
import ./attempts { Standing }
import ./evidence { Evidence, Finding }
import ./ids { PaymentId }
import ./messages { AttemptNumber, Participant, Status }
import ./payments { Assessment }
import ./rulings { RulingSummary }
import ./schedule { FollowUp }

// One line for the payment, then each attempt's contradictions and who said what, a line for each
// other attempt that needs something, and one for each ruling.
pub fn as_text(id: PaymentId, assessment: Assessment) -> Text {
  lead = advice(assessment.standing, assessment.action, assessment.attempt, assessment.follow_up)
  var text = "{id} {assessment.standing} {assessment.action}: {lead}\n"
  for attempt in assessment.attempts {
    for contradiction in attempt.contradictions {
      text.add("  attempt {attempt.number}: {contradiction.explanation}\n")
    }

    if not attempt.reports.is_empty() {
      reports = attempt.reports.map(report => "{report.from} {report.step} {report.answer}")
      text.add("  attempt {attempt.number} reports: {reports.join(", ")}\n")
    }
  }

  for attempt in assessment.attempts {
    // An attempt that's in conflict has been named above, with its contradictions.
    if attempt.number == assessment.attempt
        or attempt.standing is :paid | :failed | :reversed | :closed | :conflict {
      continue
    }

    own = advice(attempt.standing, attempt.action, attempt.number, attempt.follow_up)
    text.add("  also {attempt.standing} {attempt.action}: {own}\n")
  }

  for made in assessment.rulings {
    note = if made.is_in_force { "" } else { ", awaits a second person" }
    text.add("  attempt {made.attempt} ruling: {made.ruling}, by {made.by.join(" and ")}{note}\n")
  }

  text
}

fn advice(standing: Standing, action: Action, number: AttemptNumber, follow_up: FollowUp?) -> Text {
  attempt = "attempt {number}"
  match (action, follow_up) {
    (:done, _) if standing == :closed => "{attempt} was put right by hand"
    (:done, _) => "{attempt} reached the payee"
    (:retry, _) => "{attempt} may be sent"
    (:reverse, _) => "return the debit of {attempt} to the payer"
    (:escalate, none) => "a person must look at {attempt}"
    (:escalate, some(next)) =>
      "a person must look at the {next.step} of {attempt}, since {time.format(next.escalate_at)}"
    (:wait | :inquire, some(next)) => "{next.step} of {attempt}, {plan(next)}"
    (:wait | :inquire, none) => panic("a wait or an inquiry has a follow-up")
  }
}

fn plan(next: FollowUp) -> Text {
  escalation = "escalate at {time.format(next.escalate_at)}"
  inquire_at = next.inquire_at else return escalation
  "ask {next.ask.map(from => from.name).join(" and ")} at {time.format(inquire_at)}, {escalation}"
}

// These types fix the JSON's shape, so that it doesn't follow changes to the library's own.
data PaymentJson {
  payment: Text,
  standing: Text,
  action: Text,
  attempt: Int,
  follow_up: FollowUpJson?,
  attempts: List<AttemptJson>,
}

data FollowUpJson { step: Text, ask: List<Text>, inquire_at: Moment?, escalate_at: Moment }

data AttemptJson {
  number: Int,
  standing: Text,
  contradictions: List<Text>,
  follow_up: FollowUpJson?,
  debit: StepJson,
  credit: StepJson,
  reversal: StepJson,
  rulings: List<RulingJson>?,
}

data StepJson { finding: Text, reports: Map<Text, List<Text>> }

data RulingJson { ruling: Text, by: List<Text>, in_force: Bool }

PaymentJson is Json

// One line, which also has all that each participant said, authoritative or not.
pub fn as_json(id: PaymentId, assessment: Assessment) -> Text {
  rulings = assessment.rulings.group_by(made => made.attempt)
  json.encode(PaymentJson {
    payment: id,
    standing: assessment.standing.name,
    action: assessment.action.name,
    attempt: assessment.attempt,
    follow_up: assessment.follow_up.map(next => follow_up_json(next)),
    attempts: assessment.attempts.map(attempt => attempt_json(attempt, rulings)),
  }) + "\n"
}

fn follow_up_json(next: FollowUp) -> FollowUpJson {
  FollowUpJson {
    step: next.step.name,
    ask: next.ask.map(from => "{from}"),
    inquire_at: next.inquire_at,
    escalate_at: next.escalate_at,
  }
}

fn attempt_json(
  attempt: AttemptSummary,
  rulings: Map<AttemptNumber, List<RulingSummary>>,
) -> AttemptJson {
  AttemptJson {
    number: attempt.number,
    standing: attempt.standing.name,
    contradictions: attempt.contradictions.map(contradiction => "{contradiction}"),
    follow_up: attempt.follow_up.map(next => follow_up_json(next)),
    debit: step_json(attempt.findings.debit, attempt.evidence.debit),
    credit: step_json(attempt.findings.credit, attempt.evidence.credit),
    reversal: step_json(attempt.findings.reversal, attempt.evidence.reversal),
    rulings: rulings.get(attempt.number).map(own => own.map(made => ruling_json(made))),
  }
}

fn ruling_json(made: RulingSummary) -> RulingJson {
  RulingJson { ruling: made.ruling.text(), by: made.by, in_force: made.is_in_force }
}

fn step_json(finding: Finding, evidence: Evidence) -> StepJson {
  var reports = Map<Text, List<Text>>()
  for from in Participant.all {
    for status in Status.all {
      if evidence.has_report(from, status) {
        reports.get_or_insert(from.name, []).push(status.name)
      }
    }
  }

  StepJson { finding: finding.name, reports }
}
