// These tests run the real main on a simulated machine. Those in command/ take a subject each, and
// share the helpers here.
import tasks
import server/scenarios { CommandResult, run_command, start_command, write_file }
import ./samples { messages_header, rulings_header }

pub const table_file: [u8] = embed "../example/table.csv"
const messages_file: [u8] = embed "../example/messages.csv"
pub const settlement_file: [u8] = embed "../example/settlement.csv"
pub const rulings_file: [u8] = embed "../example/rulings.csv"

pub const noon = "2027-01-07T12:00:00Z"
pub const since_midnight = "--since 2027-01-07T00:00:00Z"

pub fn with_tool(scene: fn()) {
  scenarios.run(main, autostart: false, () => {
    write_file("table", table_file)
    write_file("messages", messages_file)
    write_file("settlement", settlement_file)
    scene()
  })
}

pub fn csv_file(header: Str, rows: [Str]) -> Text {
  var text = "{header}\n"
  for row in rows { text.add("{row}\n") }
  text
}

// Runs the command on these rows. An error calls the files `policy`, `rows` and `ruled`.
pub fn run_on(
  messages: [Str],
  rulings: [Str] = [],
  now: Str = "2027-01-07T10:10:00Z",
  flags: Str = "",
  header: Str = messages_header,
  policy: [u8] = table_file,
) -> CommandResult {
  write_file("policy", policy)
  write_file("rows", csv_file(header, messages))
  var command = "policy rows --now {now} {flags}"
  if not rulings.is_empty() {
    write_file("ruled", csv_file(rulings_header, rulings))
    command.add(" --rulings ruled")
  }

  run_command(command)
}

pub fn printed(lines: Str) -> CommandResult { CommandResult { stdout: "{lines}\n" } }

pub fn refusal(reason: Str) -> CommandResult {
  CommandResult { exit_code: 2, stderr: "payment-status: {reason}\n" }
}

test "the example, however its files are ordered or repeated" with scenarios {
  files = each(
    "messages settlement",
    "settlement messages",
    "messages settlement messages",
    "messages messages messages settlement",
  )
  expected = """
    P1 paid done: attempt 1 reached the payee
    P2 credit_unknown inquire: credit of attempt 1, ask receiving_bank and settlement at 2027-01-07T10:02:30.000Z, escalate at 2027-01-07T12:01:00.000Z
    P3 reversal_due reverse: return the debit of attempt 1 to the payer
    P4 failed retry: attempt 2 may be sent
    P5 conflict escalate: a person must look at attempt 1
      attempt 1: the credit is reported as both succeeded and failed
      attempt 1 reports: sending_bank debit succeeded, receiving_bank credit failed, settlement credit succeeded
    P6 debit_unknown wait: debit of attempt 1, ask sending_bank and settlement at 2027-01-07T10:10:30.000Z, escalate at 2027-01-07T12:09:00.000Z
    P7 debit_unknown escalate: a person must look at the debit of attempt 1, since 2027-01-07T09:00:00.000Z
    """
  with_tool(() => {
    expect run_command("table {files} --now 2027-01-07T15:40:00+05:30") == printed(expected)
  })
}

test "payments are printed in order of id, and hearsay or silence settles none" with scenarios {
  messages = [
    "p1,1,sending_bank,debit,failed,2027-01-07T10:00:00Z",
    "P2,1,sending_bank,debit,succeeded,2027-01-07T10:00:00Z",
    "P2,1,sending_bank,reversal,succeeded,2027-01-07T10:05:00Z",
    "P10,1,sending_bank,debit,not_found,2027-01-07T08:10:00Z",
    "P10,1,settlement,debit,timeout,2027-01-07T09:00:00Z",
    "P1,1,network,debit,failed,2027-01-07T10:08:30Z",
    "P3,1,sending_bank,debit,succeeded,2027-01-07T10:00:00Z",
    "P3,1,receiving_bank,credit,succeeded,2027-01-07T10:00:02Z",
    "P3,1,network,reversal,pending,2027-01-07T10:06:00Z",
    "P4,1,sending_bank,debit,succeeded,2027-01-07T10:00:00Z",
    "P4,1,receiving_bank,credit,succeeded,2027-01-07T10:00:02Z",
    "P4,1,network,credit,failed,2027-01-07T10:00:03Z",
    "P4,1,sending_bank,reversal,failed,2027-01-07T10:06:00Z",
  ]
  expected = """
    P1 debit_unknown inquire: debit of attempt 1, ask sending_bank and settlement at 2027-01-07T10:10:00.000Z, escalate at 2027-01-07T12:08:30.000Z
    P10 debit_unknown escalate: a person must look at the debit of attempt 1, since 2027-01-07T10:10:00.000Z
    P2 credit_unknown inquire: credit of attempt 1, ask receiving_bank and settlement at 2027-01-07T10:01:30.000Z, escalate at 2027-01-07T12:00:00.000Z
    P3 reversal_unknown wait: reversal of attempt 1, ask sending_bank and settlement at 2027-01-07T10:11:00.000Z, escalate at 2027-01-08T10:06:00.000Z
    P4 paid done: attempt 1 reached the payee
    p1 failed retry: attempt 2 may be sent
    """
  with_tool(() => { expect run_on(messages) == printed(expected) })
}

test "--json gives the follow-up, the contradictions and who said what" with scenarios {
  with_tool(() => {
    stdout = run_command("table messages settlement --json --now 2027-01-07T10:10:00Z").stdout
    lines = stdout.lines()
    expect lines.size == 7

    follow_up = `"follow_up":{"step":"credit","ask":["receiving_bank","settlement"],`
      + `"inquire_at":"2027-01-07T10:02:30.000Z","escalate_at":"2027-01-07T12:01:00.000Z"}`
    debit = `"debit":{"finding":"succeeded","reports":{"sending_bank":["succeeded"]}}`
    reversal = `"reversal":{"finding":"unknown","reports":{}}`
    expect lines[1]
      == [
        `{"payment":"P2","standing":"credit_unknown","action":"inquire","attempt":1`,
        follow_up,
        `"attempts":[{"number":1,"standing":"credit_unknown","contradictions":[]`,
        follow_up,
        debit,
        `"credit":{"finding":"unknown","reports":{"network":["timeout"]}}`,
        reversal + "}]}",
      ].join(",")
    expect lines[3].starts_with(`{"payment":"P4","standing":"failed","action":"retry","attempt":2,`)
    expect lines[4]
      == [
        `{"payment":"P5","standing":"conflict","action":"escalate","attempt":1`,
        `"attempts":[{"number":1,"standing":"conflict","contradictions":["credit_disputed"]`,
        debit,
        `"credit":{"finding":"disputed"`,
        `"reports":{"receiving_bank":["failed"],"settlement":["succeeded"]}}`,
        reversal + "}]}",
      ].join(",")
  })
}

test "without --now, the clock decides" with scenarios {
  with_tool(() => {
    write_file("new", csv_file(messages_header, ["P,1,us,debit,requested,{Clock.now()}"]))
    expect run_command("table new").stdout.starts_with("P debit_unknown wait")
    _ = tasks.sleep(2h)
    expect run_command("table new").stdout.starts_with("P debit_unknown escalate")
  })
}

test "quoted commas and doubled quotes are read" with scenarios {
  messages = [
    `P1,1,sending_bank,debit,failed,2027-01-07T10:00:01Z,"ACME TV, PUNE"`,
    `P1,1,settlement,credit,succeeded,2027-01-07T10:00:03Z,"SCREEN 32"""`,
  ]
  expected = """
    P1 conflict escalate: a person must look at attempt 1
      attempt 1: the payee was credited, but the debit failed
      attempt 1 reports: sending_bank debit failed, settlement credit succeeded
    """
  with_tool(() => {
    expect run_on(messages, header: "{messages_header},narration") == printed(expected)
  })
}

test "each file may have its own order of columns, extra columns and line ends" with scenarios {
  policy = """
    authorities,inquire_after,inquire_every,escalate_after,step
    sending_bank settlement,5m,1h,24h,reversal
    receiving_bank settlement,90s,15m,2h,credit
    sending_bank settlement,90s,15m,2h,debit
    """
  exported = "\u{feff}at, status,step,from,attempt,payment\r\n"
    + "2027-01-07T15:30:00+05:30, failed ,debit,sending_bank,1, P2\r\n"
    + "2027-01-07T15:30:00+05:30,failed,debit,sending_bank,1,P1\r\n"
  settled = """
    payment,attempt,from,step,status,at,1,by
    P2,1,settlement,reversal,succeeded,2027-01-07T10:05:00Z,,batch
    P1,1,sending_bank,debit,failed,2027-01-07T10:00:00Z,,batch
    P1,1,settlement,credit,succeeded,2027-01-07T10:05:00Z,,batch
    """
  first = ["P1,1,close credited_without_debit,op1", "P2,1,close  reversed_without_debit,op1"]
  second = """
    by,payment,attempt,ruling
    OP2,P2,1,close reversed_without_debit
    op2,P1,1,close credited_without_debit
    """
  expected = """
    P1 closed done: attempt 1 was put right by hand
      attempt 1 ruling: close credited_without_debit, by op1 and op2
    P2 closed done: attempt 1 was put right by hand
      attempt 1 ruling: close reversed_without_debit, by op1 and op2
    """
  with_tool(() => {
    write_file("policy", policy)
    write_file("exported", exported)
    write_file("settled", settled)
    write_file("first", csv_file(rulings_header, first))
    write_file("second", second)
    command = "policy settled exported --now 2027-01-07T10:10:00Z --rulings first --rulings second"
    expect run_command(command) == printed(expected)
  })
}

test "a reader that goes away ends the tool with 141" with scenarios {
  with_tool(() => {
    process = start_command("table messages")
    process.close_output()
    expect process.wait_for_exit(1m) == 141
  })
}
