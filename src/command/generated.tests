// On generated rows, the command has to print what the library decides.
import server/scenarios { CommandResult, run_command, write_file }
import ../input
import ../main { table_file, with_tool }
import ../output
import ../payments { Payment }
import ../samples { Drawn, Minutes, messages_header, minute }

// These ids differ only in case or length, and are listed in the order that they're printed.
table Id | text: Str {
  upper  | "P1"
  longer | "P10"
  lower  | "p1"
}

data DrawnRow { id: Id, drawn: Drawn, is_in_second_file: Bool }

fn as_csv(rows: [DrawnRow]) -> Text {
  var text = "{messages_header}\n"
  for row in rows {
    Drawn { attempt, step, event, at } = row.drawn
    (from, status) = match event {
      :reported(participant, reported) => (participant.name, reported.name)
      :requested => ("us", "requested")
      :inquired => ("us", "inquired")
    }

    text.add("{row.id.text},{attempt},{from},{step},{status},{minute(at)}\n")
  }

  text
}

data Outputs { text: Text = "", json: Text = "" }

// What the command should print, worked out a payment at a time, with no files and no ledger.
fn decided(rows: [DrawnRow], now: Minutes, since: Minutes? = none) -> Outputs {
  policy = input.read_policy(table_file.utf8_lossy())
  var expected = Outputs {}, left_out = 0
  for id in Id.all {
    messages = rows.filter(row => row.id == id).map(row => row.drawn.message())
    if messages.is_empty() { continue }
    assessment = Payment.of(messages).assess(policy, minute(now))
    if since is some(start)
        and messages.all(message => message.at < minute(start))
        and assessment.attempts.all(one => one.standing is :paid | :failed | :reversed) {
      left_out += 1
      continue
    }

    expected.text.add(output.as_text(id.text, assessment))
    expected.json.add(output.as_json(id.text, assessment))
  }

  if left_out > 0 { expected.text.add("({left_out} left out)\n") }
  expected
}

fn expect_outputs(command: Str, expected: Outputs) {
  expect run_command(command) == CommandResult { stdout: expected.text }
  expect run_command("{command} --json") == CommandResult { stdout: expected.json }
}

test "any rows, however they're split, ordered or repeated, print what the library decides" (
  rows: List<DrawnRow>,
  now: Minutes,
) with scenarios {
  expected = decided(rows, now)
  with_tool(() => {
    write_file("first", as_csv(rows.filter(row => not row.is_in_second_file)))
    write_file("second", as_csv(rows.filter(row => row.is_in_second_file)))
    write_file("backwards", as_csv(rows.reversed()))
    for files in ["first second", "backwards", "second backwards first"] {
      expect_outputs("table {files} --now {minute(now)}", expected)
    }
  })
}

test "with any rows and any --since, each payment is printed in full or counted" (
  rows: List<DrawnRow>,
  now: Minutes,
  since: Minutes,
) with scenarios {
  // Random messages seldom end a payment, so most payments here start out paid or failed.
  ended = [
    (
      Id.upper,
      Drawn { attempt: 1, step: :debit, event: :reported(:settlement, :succeeded), at: 0 },
    ),
    (
      Id.upper,
      Drawn { attempt: 1, step: :credit, event: :reported(:settlement, :succeeded), at: 0 },
    ),
    (Id.lower, Drawn { attempt: 1, step: :debit, event: :reported(:settlement, :failed), at: 0 }),
  ]
  all = rows + ended.map(((id, drawn)) => DrawnRow { id, drawn, is_in_second_file: false })
  expected = decided(all, now, since)
  with_tool(() => {
    write_file("forwards", as_csv(all))
    write_file("backwards", as_csv(all.reversed()))
    for files in ["forwards", "backwards", "forwards backwards"] {
      expect_outputs("table {files} --now {minute(now)} --since {minute(since)}", expected)
    }
  })
}
