// Every call of the library that takes an id has to take just those that a file could give.
import payment_status { Ledger, Message, Vote }

const table_csv: [u8] = embed "../example/table.csv"

fn can_come_from_a_file(id: Str) -> Bool {
  row = "\"{id.replace(`"`, `""`)}\",1,us,debit,requested,1970-01-01T00:00:00Z\n"
  entries = payment_status.read_messages("payment,attempt,from,step,status,at\n{row}") catch _ {
    return false
  }

  entries[0].payment == id
}

fn is_taken<E>(call: fn() fails E) -> Bool {
  call() catch _ { return false }
  true
}

fn expect_same_as_a_file(id: Str) {
  policy = payment_status.read_policy(table_csv.utf8_lossy())
  now = Moment.epoch()
  failed = Message { attempt: 1, step: :debit, event: :reported(:settlement, :failed), at: now }
  vote = Vote { attempt: 1, ruling: :overrule(:settlement, :debit, :failed), by: "op1" }
  assessment = payment_status.Payment.new().assess(policy, now)
  is_valid = can_come_from_a_file(id)
  var ledger = Ledger.new()

  expect (payment_status.PaymentId.of(id) is not none) == is_valid
  expect is_taken(() => { _ = payment_status.as_text(id, assessment) }) == is_valid
  expect is_taken(() => { _ = payment_status.as_json(id, assessment) }) == is_valid
  expect is_taken(() => { _ = ledger.assess(id, policy, now) }) == is_valid
  expect is_taken(() => ledger.record(id, failed)) == is_valid
  expect is_taken(() => ledger.rule(id, vote, policy)) == is_valid
  expect ledger.size() == if is_valid { 1 } else { 0 }
  expect ledger.ids().all(held => held == id)
}

test "any text is taken as an id just if a file could give it" (id: Text) {
  expect_same_as_a_file(id)
}

test "an id is printable ASCII with no spaces, wherever the character is" {
  (before, after) = each(("", ""), ("", "P1"), ("P", "1"), ("P1", ""))
  for code in 0..256 {
    id = "{before}{Char(u8(code))}{after}"
    expect can_come_from_a_file(id) == (32 < code < 127)
    expect_same_as_a_file(id)
  }

  expect_same_as_a_file("")
}
