import ./samples { every_ruling, logged, messages_header, rulings_header, said, sample_policy }

pub const table_text = """
  step,authorities,inquire_after,inquire_every,escalate_after
  debit,sending_bank settlement,60s,5m,1h
  credit, receiving_bank settlement ,2m,10m,2h
  reversal,sending_bank,3m,15m,3h

  """

pub const row_in_header =
  "there's a row in the header, so a line end or the header itself is missing"

pub fn with_header(rows: Str) -> Text { "{messages_header}\n{rows}" }

pub fn policy_error(text: Str) -> Text {
  _ = read_policy(text) catch e { return "{e}" }
  "accepted"
}

pub fn messages_error(text: Str) -> Text {
  _ = read_messages(text) catch e { return "{e}" }
  "accepted"
}

pub fn rulings_error(text: Str) -> Text {
  _ = read_rulings(text) catch e { return "{e}" }
  "accepted"
}

test "a table is read" { expect read_policy(table_text) == sample_policy() }

test "a table needs one row for each step" {
  expect policy_error(table_text.cut_text("reversal").0) == "there's no row for the reversal"
  expect policy_error(table_text.replace("credit,", "debit,"))
    == `line 3: step is "debit", but should be a step that has no row yet`
}

test "a step with no row doesn't borrow another's authorities" {
  step = each(Step.all)
  rows = table_text.lines().filter(line => not line.starts_with(step.name))
  expect policy_error(rows.join("\n") + "\n") == "there's no row for the {step}"
}

// Dropping it would turn that participant's reports into hearsay, and so hide a conflict.
test "one misspelled authority among several refuses the table" {
  expect policy_error(table_text.replace("sending_bank settlement", "sending_bank setlement"))
    .starts_with("line 2: authorities is")
}

test "an authority that's named twice is asked once" {
  expect read_policy(table_text.replace("sending_bank,", "sending_bank sending_bank,"))
    == sample_policy()
}

test "a table's authorities and times are checked" {
  expect policy_error(table_text.replace("sending_bank,", each(",", "bank,", "us,")))
    .starts_with("line 4: authorities is")
  expect policy_error(table_text.replace("15m", each("", "0s", "-1m", "15", "soon")))
    .starts_with("line 4: inquire_every is")
}

test "messages are read, in any time zone" {
  text = "{messages_header}\n"
    + "P1,1,us,debit,requested,1970-01-01T05:31:00+05:30\n"
    + " P1 , 2 , network , credit , timeout , 1970-01-01T00:02:00Z\n"
  expect read_messages(text) == [
    Entry { payment: "P1", message: logged(:debit, :requested, at: 1) },
    Entry { payment: "P1", message: said(:network, :credit, :timeout, at: 2, attempt: 2) },
  ]
}

test "a spreadsheet's export is read" {
  text = "\u{feff}at, status,step,from,attempt,payment,note\r\n"
    + "1970-01-01T00:00:00Z,inquired,reversal,us,1,P1,\"by phone, twice\"\r\n\r\n"
  expect read_messages(text) == [Entry { payment: "P1", message: logged(:reversal, :inquired) }]
}

test "a bad cell refuses the file, and is named" {
  good = "P1,1,network,debit,failed,2027-01-07T10:00:00Z\n"
  (column, was, bad) = each(
    ("payment", "P1", ""),
    ("payment", "P1", "P1\u{a0}"),
    ("payment", "P1", "P 1"),
    ("payment", "P1", "P\u{1b}1"),
    ("payment", "P1", "\"P\t1\""),
    ("attempt", ",1,", ",0,"),
    ("attempt", ",1,", ",99999999999999999999,"),
    ("from", "network", "npci"),
    ("step", "debit", "refund"),
    ("status", "failed", "requested"),
    ("status", "network", "us"),
    ("at", "Z", ""),
  )
  expect messages_error(with_header(good + good.replace(was, bad)))
    .starts_with("line 3: {column} is")
}

test "a file needs its header, and whole rows" {
  expect read_messages(with_header("")).is_empty()
  row = "P1,1,network,debit,failed,2027-01-07T10:00:00Z\n"
  expect messages_error(each("", row + row)) == "the header has no column called payment"
  expect messages_error(row) == row_in_header
  expect messages_error(with_header("P1,1,network")).starts_with("line 2: ")
}

test "a header needs every column" {
  column = each("payment", "attempt", "from", "step", "status", "at")
  renamed = messages_header.split(',').map(name => if name == column { "note" } else { name })
  expect messages_error(renamed.join(",")) == "the header has no column called {column}"
}

test "every ruling is read as it's printed, however its words are spaced" {
  gap = each(" ", "   ", "\t")
  for ruling in every_ruling() {
    expect read_rulings("{rulings_header}\n\nP1,2, {ruling.text().replace(" ", gap)} , Op1 \n")
      == [RulingEntry { payment: "P1", vote: Vote { attempt: 2, ruling, by: "Op1" }, line: 3 }]
  }
}

test "any other wording of a ruling is a bad value" {
  wording = each(
    "",
    "close",
    "Close paid_twice",
    "close credit_disputed",
    "close paid_twice today",
    "overrule settlement credit",
    "overrule settlement credit pending",
    "overrule settlement credit failed today",
    "overrule settlement refund failed",
    "overrule us credit failed",
  )
  expect rulings_error("{rulings_header}\nP1,1,{wording},op1\n").starts_with("line 2: ruling is")
}

test "a name has the form of a payment's id" {
  name = each("", "op 1", "op1\u{a0}", "op\u{1b}1")
  expect rulings_error("{rulings_header}\nP1,1,close paid_twice,{name}\n")
    .starts_with("line 2: by is")
}
