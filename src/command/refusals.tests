// Runs that the command refuses: it prints no advice, and exits with 2.
import server/scenarios { CommandResult, run_command, write_file }
import ../main {
  csv_file, noon, printed, refusal, rulings_file, run_on, settlement_file, since_midnight,
  table_file, with_tool,
}
import ../samples { messages_header, rulings_header }

const failed_debit = "P1,1,sending_bank,debit,failed,2027-01-07T10:00:00Z"

test "the command line is checked" with scenarios {
  with_tool(() => {
    expect run_command(each("", "table", "table messages --now soon")).exit_code == 2
    expect run_command("--help").stdout.contains("usage")
  })
}

test "nothing is decided if any file is missing or damaged" with scenarios {
  with_tool(() => {
    expect run_command("table messages x") == refusal("x: no such file or folder")

    write_file("cut", settlement_file[..settlement_file.size - 2])
    expect run_command("table messages cut") == refusal(
      "cut: line 2: at is \"2027-01-07T10:00:00\", but should be a time such as 2027-01-07T10:00:00+05:30"
    )

    expect run_command("messages table")
      == refusal("messages: the header has no column called authorities")
  })
}

test "a file that's cut short in P12's id doesn't let P1 be retried" with scenarios {
  whole = "at,status,step,from,attempt,payment\n"
    + "2027-01-07T10:00:00Z,timeout,debit,network,1,P1\n"
    + "2027-01-07T10:00:00Z,failed,debit,sending_bank,1,P12\n"
  with_tool(() => {
    write_file("cut", whole.trim_suffix("2\n"))
    expect run_command("table cut")
      == refusal("cut: line 3: payment may be cut short, since the row has no line end")
  })
}

test "a table that's cut from 1h30m to 1h doesn't escalate a reversal early" with scenarios {
  messages = [
    "P1,1,sending_bank,debit,succeeded,2027-01-07T09:00:00Z",
    "P1,1,receiving_bank,credit,failed,2027-01-07T09:01:00Z",
    "P1,1,us,reversal,requested,2027-01-07T09:02:00Z",
  ]
  cut = table_file.utf8_lossy().replace("24h\n", "1h")
  with_tool(() => {
    expect run_on(messages, policy: cut)
      == refusal("policy: line 4: escalate_after may be cut short, since the row has no line end")
  })
}

test "part of a delay is called cut short, and part of an authority a bad value" with scenarios {
  in_delay = table_file.utf8_lossy().replace("24h\n", "1h3")
  in_authorities = """
    step,inquire_after,inquire_every,escalate_after,authorities
    debit,90s,15m,2h,sending_bank settlement
    credit,90s,15m,2h,receiving_bank settlement
    reversal,5m,1h,24h,sending_bank settlem
    """
  with_tool(() => {
    expect run_on([failed_debit], policy: in_delay)
      == refusal("policy: line 4: escalate_after may be cut short, since the row has no line end")
    expect run_on([failed_debit], policy: in_authorities) == refusal(
      "policy: line 4: authorities is \"sending_bank settlem\", but should be one or more of sending_bank, network, receiving_bank or settlement, with spaces between"
    )
  })
}

test "a name that's cut from op12 to op1 doesn't pass for a second person" with scenarios {
  whole = csv_file(rulings_header, [
    "P1,1,overrule sending_bank debit failed,op12",
    "P1,1,overrule sending_bank debit failed,op12",
  ])
  with_tool(() => {
    write_file("cut", whole.trim_suffix("2\n"))
    expect run_on([failed_debit], flags: "--rulings cut")
      == refusal("cut: line 3: by may be cut short, since the row has no line end")
  })
}

fn line_break_in(file: Str, line: Int) -> CommandResult {
  refusal("{file}: line {line}: a cell holds a line break, or a quote is stray")
}

test "two stray quotes can't hide a credit, and so allow a retry" with scenarios {
  both_in_rows = [
    `P1,1,sending_bank,debit,failed,2027-01-07T10:00:01Z,"ACME TV`,
    `P1,1,settlement,credit,succeeded,2027-01-07T10:00:03Z,UPI CR`,
    `P2,1,sending_bank,debit,succeeded,2027-01-07T10:01:00Z,SCREEN 32"`,
  ]
  one_in_rows = [
    `P1,1,settlement,credit,succeeded,2027-01-07T10:00:03Z,SCREEN 32"`,
    `P1,1,sending_bank,debit,failed,2027-01-07T10:00:01Z,ACME TV`,
  ]
  with_tool(() => {
    expect run_on(both_in_rows, header: "{messages_header},narration") == line_break_in("rows", 2)
    expect run_on(one_in_rows, header: "{messages_header},\"narration") == line_break_in("rows", 1)
  })
}

test "a line break in one of the table's cells refuses it" with scenarios {
  broken =
    table_file.utf8_lossy().replace("receiving_bank settlement", "\"receiving_bank\nsettlement\"")
  with_tool(() => {
    write_file("broken", broken)
    expect run_command("broken messages") == line_break_in("broken", 3)
  })
}

fn row_in_header_of(file: Str) -> CommandResult {
  refusal("{file}: there's a row in the header, so a line end or the header itself is missing")
}

test "a row that's appended to a header with no line end refuses the run" with scenarios {
  (flag, joined) = each(
    ("", "{messages_header},noteP4,1,settlement,credit,succeeded,2027-01-07T10:05:00Z,ok\n"),
    (
      "--rulings",
      "attempt,payment,ruling,by,reason1,P4,overrule sending_bank debit failed,op1,statement\n",
    ),
  )
  with_tool(() => {
    write_file("rows", csv_file(messages_header, [
      "P4,1,sending_bank,debit,failed,2027-01-07T10:00:00Z",
    ]))
    write_file("empty", "{messages_header},note")
    expect run_command("table rows empty") == printed("P4 failed retry: attempt 2 may be sent")

    write_file("joined", joined)
    expect run_command("table rows {flag} joined") == row_in_header_of("joined")
  })
}

test "a row in the header refuses the run, even if a later row is padded to fit" with scenarios {
  joined = "{messages_header},noteP4,1,settlement,credit,succeeded,2027-01-07T10:05:00Z,ok"
  padded = "P4,1,sending_bank,debit,failed,2027-01-07T10:00:00Z,late,,,,,,"
  with_tool(() => {
    expect run_on([padded], header: joined) == row_in_header_of("rows")
  })
}

test "a ruling that matches nothing refuses the run" with scenarios {
  messages = [
    "P1,1,sending_bank,debit,succeeded,2027-01-07T09:00:00Z",
    "P1,1,receiving_bank,credit,failed,2027-01-07T09:00:02Z",
    "P1,1,settlement,credit,succeeded,2027-01-07T10:00:00Z",
  ]
  rulings = [
    "P1,1,overrule receiving_bank credit succeeded,op1",
    "P1,1,overrule receiving_bank credit succeeded,op2",
  ]
  with_tool(() => {
    expect run_on(messages, rulings, now: noon) == refusal(
      "ruled: line 2: \"overrule receiving_bank credit succeeded\" matches nothing in the messages about attempt 1 of P1"
    )
  })
}

test "the example's ruling matches a later file, and one more row can refuse the run"
    with scenarios {
  expected = """
    P5 paid done: attempt 1 reached the payee
      attempt 1 ruling: overrule receiving_bank credit failed, by op1 and op2
    """
  slip = each("P9,1,close paid_twice", "P5,2,overrule receiving_bank credit failed")
  with_tool(() => {
    command = "table --rulings ruled settlement messages"
    write_file("ruled", rulings_file)
    expect run_command(command).stdout.contains("\n{expected}\nP6 ")

    write_file("ruled", concat([rulings_file, "{slip},op1\n"]))
    refused = run_command(command)
    expect refused.exit_code == 2 and refused.stdout == ""
    expect refused.stderr.contains("ruled: line 4: ") and refused.stderr.contains("matches nothing")
  })
}

test "an old payment's bad row or ruling refuses the run, as a bad --since does" with scenarios {
  messages = [
    "P1,1,sending_bank,debit,succeeded,2027-01-04T09:00:01Z",
    "P1,1,receiving_bank,credit,succeeded,2027-01-04T09:00:03Z",
    "P2,1,sending_bank,debit,failed,2027-01-07T10:00:01Z",
  ]
  bad_row = "P1,1,settlement,credit,ok,2027-01-04T09:00:09Z"
  with_tool(() => {
    refusals = [
      (run_on(messages, ["P1,1,close paid_twice,op1"], flags: since_midnight), "matches nothing"),
      (run_on(messages + [bad_row], flags: since_midnight), "line 5"),
      (run_on(messages, flags: "--since yesterday"), "--since"),
    ]
    for (refused, reason) in refusals {
      expect refused.exit_code == 2 and refused.stdout == "" and refused.stderr.contains(reason)
    }
  })
}
