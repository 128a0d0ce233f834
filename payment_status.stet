// Combines late and conflicting reports about a payment into one standing and one next action.
//
// This is all that another project sees. Start with a `Ledger`.
pub module

import ./src/actions
import ./src/advice
import ./src/attempts
import ./src/evidence
import ./src/ids
import ./src/input
import ./src/ledger
import ./src/messages
import ./src/output
import ./src/payments
import ./src/policy
import ./src/rulings
import ./src/schedule

pub type Ledger = ledger.Ledger
pub type PaymentId = ids.PaymentId
pub type InvalidId = ids.InvalidId
pub type Payment = payments.Payment

// The table of authorities.
pub type Policy = policy.Policy
pub type StepPolicy = policy.StepPolicy
pub type Authorities = policy.Authorities
pub type Delay = policy.Delay

// What's recorded.
pub type Message = messages.Message
pub type AttemptNumber = messages.AttemptNumber
pub type Step = messages.Step
pub type Event = messages.Event
pub type Participant = messages.Participant
pub type Status = messages.Status
pub type Answer = messages.Answer

// What people decide.
pub type Vote = rulings.Vote
pub type Ruling = rulings.Ruling
pub type Trouble = rulings.Trouble
pub type Person = rulings.Person
pub type MatchesNothing = rulings.MatchesNothing

// What's advised, and the evidence for it.
pub type Assessment = payments.Assessment
pub type Action = actions.Action
pub type Standing = attempts.Standing
pub type FollowUp = schedule.FollowUp
pub type AttemptSummary = advice.AttemptSummary
pub type RulingSummary = rulings.RulingSummary
pub type Contradiction = attempts.Contradiction
pub type Report = attempts.Report
pub type Findings = attempts.Findings
pub type Finding = evidence.Finding
pub type Attempt = attempts.Attempt
pub type Evidence = evidence.Evidence

// The command's formats.
pub type Entry = input.Entry
pub type RulingEntry = input.RulingEntry
pub type InvalidInput = input.InvalidInput

pub fn read_policy(text: Str) -> Policy fails InvalidInput { input.read_policy(text) }

pub fn read_messages(text: Str) -> List<Entry> fails InvalidInput { input.read_messages(text) }

pub fn read_rulings(text: Str) -> List<RulingEntry> fails InvalidInput { input.read_rulings(text) }

pub fn as_text(id: Str, assessment: Assessment) -> Text fails InvalidId {
  output.as_text(ids.checked_id(id), assessment)
}

pub fn as_json(id: Str, assessment: Assessment) -> Text fails InvalidId {
  output.as_json(ids.checked_id(id), assessment)
}
