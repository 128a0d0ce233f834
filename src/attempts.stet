// Where one attempt stands, given the evidence for its debit, its credit and its reversal.
import ./evidence { Evidence, Finding }
import ./messages { Answer, Message, Participant, Status, Step }
import ./policy { Policy }
import ./rulings { Ruling, Trouble }

pub data Attempt {
  debit: Evidence = Evidence.new(),
  credit: Evidence = Evidence.new(),
  reversal: Evidence = Evidence.new(),
  closes_in_force: [Bool; 5] = [false; 5],  // Indexed by Trouble.
}

pub data Findings { debit: Finding, credit: Finding, reversal: Finding }

pub data Report { from: Participant, step: Step, answer: Answer }

pub type Standing =
  | debit_unknown
  | credit_unknown
  | reversal_unknown
  | reversal_due     // The payer was debited, and the payee wasn't credited.
  | reversal_failed  // The same, and giving the money back failed too.
  | paid
  | failed    // The payer wasn't debited.
  | reversed  // The payee wasn't credited, and the payer has the money back.
  | closed    // Two people say that it was put right by hand.
  | conflict

// The ways in which authoritative reports can't all be right.
pub table Contradiction  | explanation: Str {
  debit_disputed         | "the debit is reported as both succeeded and failed"
  credit_disputed        | "the credit is reported as both succeeded and failed"
  reversal_disputed      | "the reversal is reported as both succeeded and failed"
  credited_without_debit | "the payee was credited, but the debit failed"
  reversed_without_debit | "the payer was refunded, but the debit failed"
  credited_and_reversed  | "the payee was credited, and the payer was refunded too"
  paid_twice             | "the payee was credited by more than one attempt"
}

pub fn Attempt.evidence(self, step: Step) -> read Evidence {
  match step {
    :debit => @debit
    :credit => @credit
    :reversal => @reversal
  }
}

pub fn Attempt.record(edit self, message: Message) {
  // A message is evidence about its own step, and no other.
  claim self == (old self).after(message)

  match message.step {
    :debit => @debit.record(message.event, message.at)
    :credit => @credit.record(message.event, message.at)
    :reversal => @reversal.record(message.event, message.at)
  }
}

pub spec fn Attempt.after(self, message: Message) -> Attempt {
  match message.step {
    :debit => Attempt { ..self, debit: @debit.after(message.event, message.at) }
    :credit => Attempt { ..self, credit: @credit.after(message.event, message.at) }
    :reversal => Attempt { ..self, reversal: @reversal.after(message.event, message.at) }
  }
}

// Whether the messages show what a ruling is about, leaving aside any ruling that's in force. For
// `paid_twice`, that's only this attempt's half.
internal fn Attempt.matches(self, ruling: Ruling, policy: Policy) -> Bool {
  found = @before_rulings().findings(policy)
  match ruling {
    :overrule(from, step, answer) =>
      policy.for_step(step).authorities.has(from) and @evidence(step).has_report(from, answer)
    :close(trouble) => match trouble.contradiction {
      some(:paid_twice) => found.credit.says_succeeded()
      some(contradiction) => found.shows_even_if_closed(contradiction)
      none =>
        found.debit.says_succeeded() and found.credit.says_failed() and found.reversal.says_failed()
    }
  }
}

pub fn Attempt.before_rulings(self) -> Attempt {
  Attempt {
    debit: @debit.before_rulings(),
    credit: @credit.before_rulings(),
    reversal: @reversal.before_rulings(),
  }
}

internal fn Attempt.enforce(edit self, ruling: Ruling) {
  // A ruling covers only what it names, and leaves the messages as they were.
  claim every other: Ruling {
    @obeys(other) == (other == ruling or (old self).obeys(other))
  }

  claim @before_rulings() == (old self).before_rulings()

  match ruling {
    :overrule(from, :debit, answer) => @debit.overrule(from, answer)
    :overrule(from, :credit, answer) => @credit.overrule(from, answer)
    :overrule(from, :reversal, answer) => @reversal.overrule(from, answer)
    :close(trouble) => @closes_in_force[Int(trouble)] = true
  }
}

pub spec fn Attempt.obeys(self, ruling: Ruling) -> Bool {
  match ruling {
    :overrule(from, step, answer) => @evidence(step).is_overruled(from, answer)
    :close(trouble) => @has_close(trouble)
  }
}

pub fn Attempt.has_close(self, trouble: Trouble) -> Bool { @closes_in_force[Int(trouble)] }

pub fn Attempt.has_any_close(self) -> Bool { Trouble.all.any(trouble => @has_close(trouble)) }

pub proof fn is_its_messages_and_rulings(a: Attempt, b: Attempt) {
  require a.before_rulings() == b.before_rulings()
  require every ruling: Ruling { a.obeys(ruling) == b.obeys(ruling) }
  claim a == b

  prove every trouble: Trouble { a.obeys(:close(trouble)) == b.obeys(:close(trouble)) }
  prove every step: Step { a.evidence(step) == b.evidence(step) } by {
    prove every from: Participant {
      every answer: Answer {
        a.obeys(:overrule(from, step, answer)) == b.obeys(:overrule(from, step, answer))
      }
    }

    evidence.is_its_messages_and_rulings(a.evidence(step), b.evidence(step))
  }
}

// No later message clears a contradiction.
pub proof fn conflict_stays(attempt: Attempt, message: Message, policy: Policy) {
  require attempt.is_contradicted(policy)
  claim attempt.after(message).is_contradicted(policy)
}

// Nor does one contradiction hide another, so one more report never tells a person less.
pub proof fn contradictions_stay(attempt: Attempt, message: Message, policy: Policy) {
  claim every contradiction in attempt.contradictions(policy) {
    attempt.after(message).contradictions(policy).has(contradiction)
  }
}

// Only an authority's definite answer changes what's known. Silence and hearsay never do.
pub proof fn only_answers_count(attempt: Attempt, message: Message, policy: Policy) {
  claim attempt.after(message).findings(policy) == attempt.findings(policy)
    or message.event is :reported(from, :succeeded | :failed)
      and policy.for_step(message.step).authorities.has(from)
}

pub fn Attempt.findings(self, policy: Policy) -> Findings {
  Findings {
    debit: @debit.finding(policy.debit.authorities),
    credit: @credit.finding(policy.credit.authorities),
    reversal: @reversal.finding(policy.reversal.authorities),
  }
}

// Lists the authorities' answers that stand, by step and participant, whatever the table's order.
pub fn Attempt.reports(self, policy: Policy) -> List<Report> {
  var reports = List<Report>()
  for step in Step.all {
    for from in Participant.all {
      if not policy.for_step(step).authorities.has(from) { continue }
      for answer in [Status.succeeded, Status.failed] {
        if @evidence(step).stands(from, answer) { reports.push(Report { from, step, answer }) }
      }
    }
  }

  reports
}

pub fn Attempt.is_credited(self, policy: Policy) -> Bool {
  @credit.finding(policy.credit.authorities).says_succeeded()
}

// Whether a reversal has begun and has no answer. After a failed debit, there's nothing to return.
internal fn Attempt.has_open_reversal(self, policy: Policy) -> Bool {
  claim result
    == (@reversal.has_begun()
      and not @is_answered(policy, :reversal)
      and not @knows(policy, :debit, :failed))

  @reversal.has_begun()
    and @reversal.finding(policy.reversal.authorities) == :unknown
    and not @debit.finding(policy.debit.authorities).says_failed()
}

// A `close` changes no finding.
pub fn Findings.shows_even_if_closed(self, contradiction: Contradiction) -> Bool {
  match contradiction {
    :debit_disputed => @debit == :disputed
    :credit_disputed => @credit == :disputed
    :reversal_disputed => @reversal == :disputed
    :credited_without_debit => @credit.says_succeeded() and @debit.says_failed()
    :reversed_without_debit => @reversal.says_succeeded() and @debit.says_failed()
    :credited_and_reversed => @credit.says_succeeded() and @reversal.says_succeeded()
    :paid_twice => false  // It takes two attempts, so only the whole payment can show it.
  }
}

fn Attempt.has_unclosed(self, findings: Findings, contradiction: Contradiction) -> Bool {
  findings.shows_even_if_closed(contradiction)
    and not Trouble.all.any(
      trouble => trouble.contradiction == contradiction and @has_close(trouble)
    )
}

// Lists those that no `close` covers.
pub fn Attempt.contradictions(self, policy: Policy) -> List<Contradiction> {
  findings = @findings(policy)
  Contradiction.all.filter(contradiction => @has_unclosed(findings, contradiction))
}

// The words that the claims use. They go straight to the reports, and not through the findings.
pub spec fn Attempt.knows(self, policy: Policy, step: Step, answer: Answer) -> Bool {
  any from in policy.for_step(step).authorities {
    @evidence(step).has_report(from, answer) and not @evidence(step).is_overruled(from, answer)
  }
}

pub spec fn Attempt.is_disputed(self, policy: Policy, step: Step) -> Bool {
  @knows(policy, step, :succeeded) and @knows(policy, step, :failed)
}

// The money is with the payee, went back to the payer, or never left. At most one can be so,
// unless people have closed that very pair.
pub spec fn Attempt.is_contradicted(self, policy: Policy) -> Bool {
  is_credited = @knows(policy, :credit, :succeeded)
  is_refunded = @knows(policy, :reversal, :succeeded)
  never_left = @knows(policy, :debit, :failed)
  @is_disputed(policy, :debit)
    or @is_disputed(policy, :credit)
    or @is_disputed(policy, :reversal)
    or (is_credited and is_refunded and not @has_close(:credited_and_reversed))
    or (is_credited and never_left and not @has_close(:credited_without_debit))
    or (is_refunded and never_left and not @has_close(:reversed_without_debit))
}

pub spec fn Attempt.is_closed(self, policy: Policy) -> Bool {
  @has_any_close() and not @is_contradicted(policy)
}

// Whether the standing follows from the answers alone.
pub spec fn Attempt.is_ordinary(self, policy: Policy) -> Bool {
  not @has_any_close() and not @is_contradicted(policy)
}

pub spec fn Attempt.is_retryable(self, policy: Policy) -> Bool {
  @is_ordinary(policy)
    and if @knows(policy, :debit, :failed) {
      @knows(policy, :credit, :failed) or not @credit.may_have_moved()
    } else {
      @knows(policy, :reversal, :succeeded) and @knows(policy, :credit, :failed)
    }
}

pub spec fn Attempt.is_paid(self, policy: Policy) -> Bool {
  @is_ordinary(policy)
    and @knows(policy, :debit, :succeeded)
    and @knows(policy, :credit, :succeeded)
    and (@knows(policy, :reversal, :failed) or not @reversal.has_begun())
}

pub spec fn Attempt.has_ended(self, policy: Policy) -> Bool {
  @is_paid(policy) or @is_retryable(policy) or @is_closed(policy)
}

pub spec fn Attempt.is_refundable(self, policy: Policy) -> Bool {
  @is_ordinary(policy)
    and @knows(policy, :debit, :succeeded)
    and @knows(policy, :credit, :failed)
    and not @reversal.has_begun()
}

pub spec fn Attempt.is_reversal_failed(self, policy: Policy) -> Bool {
  @is_ordinary(policy)
    and @knows(policy, :debit, :succeeded)
    and @knows(policy, :credit, :failed)
    and @knows(policy, :reversal, :failed)
}

pub spec fn Attempt.is_answered(self, policy: Policy, step: Step) -> Bool {
  @knows(policy, step, :succeeded) or @knows(policy, step, :failed)
}

// Whether this is the step whose answer the attempt needs next.
pub spec fn Attempt.awaits(self, policy: Policy, step: Step) -> Bool {
  is_debited = @knows(policy, :debit, :succeeded)
  is_refunded = @knows(policy, :reversal, :succeeded)
  @is_ordinary(policy) and not @is_answered(policy, step) and match step {
    :debit => not is_refunded
    :credit =>
      is_debited or is_refunded or @knows(policy, :debit, :failed) and @credit.may_have_moved()
    :reversal => is_debited and @is_answered(policy, :credit) and @reversal.has_begun()
  }
}

// A reversal doesn't wait its turn behind the debit or the credit, since its clock is running.
pub spec fn Attempt.follows_up(self, policy: Policy, step: Step) -> Bool {
  @awaits(policy, step) or step == :reversal and @is_ordinary(policy) and @has_open_reversal(policy)
}

pub fn Attempt.standing(self, policy: Policy) -> Standing {
  claim (result == :conflict) == @is_contradicted(policy)
  claim (result == :closed) == @is_closed(policy)
  claim (result is :failed | :reversed) == @is_retryable(policy)
  claim (result == :paid) == @is_paid(policy)
  claim (result == :reversal_due) == @is_refundable(policy)
  claim (result == :reversal_failed) == @is_reversal_failed(policy)
  claim (result == :debit_unknown) == @awaits(policy, :debit)
  claim (result == :credit_unknown) == @awaits(policy, :credit)
  claim (result == :reversal_unknown) == @awaits(policy, :reversal)

  findings = @findings(policy)
  if Contradiction.all.any(contradiction => @has_unclosed(findings, contradiction)) {
    return :conflict
  }

  if @has_any_close() { return :closed }

  // Hearsay settles nothing, but a sign that money is moving keeps the attempt open until an
  // authority answers.
  consistent_standing(
    findings.debit,
    findings.credit,
    findings.reversal,
    credit_may_have_moved: @credit.may_have_moved(),
    reversal_has_begun: @reversal.has_begun(),
  )
}

// The standing when nothing is contradicted. The first row that matches wins.
table consistent_standing(
  debit: Finding,
  credit: Finding,
  reversal: Finding,
  credit_may_have_moved: Bool,
  reversal_has_begun: Bool,
) -> Standing {
  :failed  | :unknown   | _          | true | _    => :credit_unknown
  :failed  | _          | _          | _    | _    => :failed
  _        | :failed    | :succeeded | _    | _    => :reversed
  _        | _          | :succeeded | _    | _    => :credit_unknown
  :unknown | _          | _          | _    | _    => :debit_unknown
  _        | :unknown   | _          | _    | _    => :credit_unknown
  _        | _          | :unknown   | _    | true => :reversal_unknown
  _        | :succeeded | _          | _    | _    => :paid
  _        | _          | :failed    | _    | _    => :reversal_failed
  _        | _          | _          | _    | _    => :reversal_due
}
