// These tests see only what another project would, after `stet add`.
import payment_status { Ledger, Message, Policy, StepPolicy, Vote }

const table_csv: [u8] = embed "../example/table.csv"
const messages_csv: [u8] = embed "../example/messages.csv"
const settlement_csv: [u8] = embed "../example/settlement.csv"
const rulings_csv: [u8] = embed "../example/rulings.csv"

test "a caller can build a table, record a message and act on the advice" {
  timing = StepPolicy {
    authorities: [:sending_bank],
    inquire_after: 1m,
    inquire_every: 5m,
    escalate_after: 1h,
  }

  policy = Policy { debit: timing, credit: timing, reversal: timing }
  now = Moment.epoch()
  var ledger = Ledger.new()

  ledger.record("P1", Message { attempt: 1, step: :debit, event: :requested, at: now })
  waiting = ledger.assess("P1", policy, now)
  expect waiting.action == :wait and waiting.follow_up.map(next => next.due_at()) == now + 1m

  failed = Message { attempt: 1, step: :debit, event: :reported(:sending_bank, :failed), at: now }
  ledger.record("P1", failed)
  ended = ledger.assess("P1", policy, now)
  expect ended.action == :retry and ended.attempt == 2
  expect ended.attempts[0].evidence.debit.has_report(:sending_bank, :failed)
}

test "a caller can read the CSV and write the advice, as the command does" {
  policy = payment_status.read_policy(table_csv.utf8_lossy())
  var ledger = Ledger.new()
  for entry in payment_status.read_messages(messages_csv.utf8_lossy()) {
    ledger.record(entry.payment, entry.message)
  }

  assessment = ledger.assess("P4", policy, Moment.epoch())
  expect payment_status.as_text("P4", assessment) == "P4 failed retry: attempt 2 may be sent\n"
  expect payment_status.as_json("P4", assessment).starts_with(`{"payment":"P4","standing":"failed"`)
  expect payment_status.read_policy("") fails payment_status.InvalidInput { .. }
  expect payment_status.read_messages(
    "payment,attempt,from,step,status,at,\"a\nb\"\n"
  ) fails payment_status.InvalidInput { line: some(1), .. }
}

test "a caller's text is refused for a row in the header, or a delay that's cut short" {
  cut = table_csv.utf8_lossy().trim()
  messages = "payment,attempt,from,step,status,at,noteP4,1,us,debit,requested,2027-01-07T10:05:00Z,"
  rulings = "payment,attempt,ruling,by,noteP4,1,close paid_twice,op1,"
  expect payment_status.read_policy(cut) fails payment_status.InvalidInput { .. }
  expect payment_status.read_messages(messages) fails payment_status.InvalidInput { .. }
  expect payment_status.read_rulings(rulings) fails payment_status.InvalidInput { .. }
}

test "a caller can rule on a conflict, but not on what the messages don't show" {
  policy = payment_status.read_policy(table_csv.utf8_lossy())
  var ledger = Ledger.new()
  for file in [messages_csv, settlement_csv] {
    for entry in payment_status.read_messages(file.utf8_lossy()) {
      ledger.record(entry.payment, entry.message)
    }
  }

  for entry in payment_status.read_rulings(rulings_csv.utf8_lossy()) {
    expect ledger.assess("P5", policy, Moment.epoch()).standing == :conflict
    ledger.rule(entry.payment, entry.vote, policy)
  }

  slip = Vote { attempt: 1, ruling: :close(:paid_twice), by: "op1" }
  expect ledger.rule(each("P5", "P9"), slip, policy) fails payment_status.MatchesNothing { .. }
  expect not ledger.ids().has("P9")

  assessment = ledger.assess("P5", policy, Moment.epoch())
  expect assessment.standing == :paid
  expect assessment.rulings.map(made => made.by) == [["op1", "op2"]]
}

test "a caller can ask which payments the command would print since a time" {
  policy = payment_status.read_policy(table_csv.utf8_lossy())
  entries = payment_status.read_messages(messages_csv.utf8_lossy())
  var ledger = Ledger.new()
  for entry in entries.reversed() { ledger.record(entry.payment, entry.message) }

  // P1 was paid before this time, and P4 failed at it. The rest are open.
  since = entries[0].message.at + 3m
  expect ledger.ids_since(since, policy, since + 7m) == ["P2", "P3", "P4", "P5", "P6", "P7"]
  expect ledger.size() == 7
}
