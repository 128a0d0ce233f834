// Which payments the command leaves out with `--since`.
import server/scenarios { run_command }
import ../main { printed, run_on, since_midnight, with_tool }

test "--since leaves out old payments that have ended, and counts them" with scenarios {
  messages = [
    "P1,1,sending_bank,debit,succeeded,2027-01-04T09:00:01Z",
    "P1,1,receiving_bank,credit,succeeded,2027-01-04T09:00:03Z",
    "P2,1,sending_bank,debit,failed,2027-01-04T09:00:01Z",
    "P3,1,sending_bank,debit,succeeded,2027-01-04T09:00:01Z",
    "P3,1,receiving_bank,credit,failed,2027-01-04T09:00:02Z",
    "P3,1,sending_bank,reversal,succeeded,2027-01-04T09:00:09Z",
    "P4,1,sending_bank,debit,succeeded,2027-01-07T10:00:01Z",
    "P4,1,receiving_bank,credit,succeeded,2027-01-07T10:00:03Z",
    "P5,1,sending_bank,debit,succeeded,2027-01-07T10:00:01Z",
    "P5,1,network,credit,timeout,2027-01-07T10:00:09Z",
  ]
  expected = """
    P4 paid done: attempt 1 reached the payee
    P5 credit_unknown inquire: credit of attempt 1, ask receiving_bank and settlement at 2027-01-07T10:01:31.000Z, escalate at 2027-01-07T12:00:01.000Z
    (3 left out)
    """
  with_tool(() => {
    expect run_on(messages, flags: since_midnight) == printed(expected)
  })
}

test "old payments that are still open are printed in full" with scenarios {
  with_tool(() => {
    command = "table messages settlement --now 2027-01-07T10:10:00Z"
    open = run_command(command).stdout
      .lines()
      .filter(line => not line.starts_with("P1 ") and not line.starts_with("P4 "))
    expect run_command("{command} --since 2027-01-08T00:00:00Z")
      == printed("{open.join("\n")}\n(2 left out)")
  })
}

test "each kind of open payment is printed, and one person's ruling opens none" with scenarios {
  messages = [
    "P1,1,network,debit,timeout,2027-01-04T09:00:00Z",
    "P2,1,sending_bank,debit,succeeded,2027-01-04T09:00:00Z",
    "P2,1,receiving_bank,credit,failed,2027-01-04T09:00:02Z",
    "P3,1,sending_bank,debit,failed,2027-01-04T09:00:00Z",
    "P3,1,settlement,debit,succeeded,2027-01-04T18:00:00Z",
    "P4,2,sending_bank,debit,succeeded,2027-01-04T09:00:00Z",
    "P4,2,receiving_bank,credit,succeeded,2027-01-04T09:00:02Z",
    "P5,1,sending_bank,debit,succeeded,2027-01-04T09:00:00Z",
    "P5,1,receiving_bank,credit,succeeded,2027-01-04T09:00:02Z",
  ]
  rulings = ["P5,1,overrule receiving_bank credit succeeded,op1"]
  expected = """
    P1 debit_unknown escalate: a person must look at the debit of attempt 1, since 2027-01-04T11:00:00.000Z
    P2 reversal_due reverse: return the debit of attempt 1 to the payer
    P3 conflict escalate: a person must look at attempt 1
      attempt 1: the debit is reported as both succeeded and failed
      attempt 1 reports: sending_bank debit failed, settlement debit succeeded
    P4 debit_unknown inquire: debit of attempt 1, ask sending_bank and settlement at 2027-01-07T10:10:00.000Z, escalate at 2027-01-07T12:10:00.000Z
    (1 left out)
    """
  with_tool(() => {
    expect run_on(messages, rulings, flags: since_midnight) == printed(expected)
  })
}

test "a message at that very time is recent, in any time zone" with scenarios {
  messages = [
    "P1,1,sending_bank,debit,failed,2027-01-06T18:29:59Z",
    "P2,1,sending_bank,debit,failed,2027-01-06T18:30:00Z",
    "P3,1,sending_bank,debit,failed,2027-01-06T23:59:59+05:30",
  ]
  expected = """
    P2 failed retry: attempt 2 may be sent
    (2 left out)
    """
  with_tool(() => {
    expect run_on(messages, flags: "--since 2027-01-07T00:00:00+05:30") == printed(expected)
  })
}

test "any one message makes a payment recent, and then all of its messages count" with scenarios {
  messages = [
    "P1,1,sending_bank,debit,failed,2027-01-04T09:00:01Z",
    "P1,2,sending_bank,debit,succeeded,2027-01-07T10:00:01Z",
    "P1,2,receiving_bank,credit,succeeded,2027-01-07T10:00:03Z",
    "P2,1,sending_bank,debit,succeeded,2027-01-04T09:00:01Z",
    "P2,1,receiving_bank,credit,succeeded,2027-01-04T09:00:03Z",
    "P2,1,receiving_bank,credit,succeeded,2027-01-07T10:00:00Z",
    "P3,1,sending_bank,debit,succeeded,2027-01-04T09:00:01Z",
    "P3,1,receiving_bank,credit,failed,2027-01-04T09:00:02Z",
    "P3,1,settlement,credit,succeeded,2027-01-07T10:00:00Z",
    "P4,1,sending_bank,debit,succeeded,2027-01-04T09:00:01Z",
    "P4,1,receiving_bank,credit,succeeded,2027-01-04T09:00:03Z",
    "P4,1,us,credit,inquired,2027-01-07T10:00:00Z",
    "P5,1,sending_bank,debit,succeeded,2027-01-04T09:00:01Z",
    "P5,1,receiving_bank,credit,succeeded,2027-01-04T09:00:03Z",
    "P5,1,network,credit,not_found,2027-01-07T10:00:00Z",
  ]
  expected = """
    P1 paid done: attempt 2 reached the payee
    P2 paid done: attempt 1 reached the payee
    P3 conflict escalate: a person must look at attempt 1
      attempt 1: the credit is reported as both succeeded and failed
      attempt 1 reports: sending_bank debit succeeded, receiving_bank credit failed, settlement credit succeeded
    P4 paid done: attempt 1 reached the payee
    P5 paid done: attempt 1 reached the payee
    """
  with_tool(() => {
    expect run_on(messages, flags: since_midnight) == printed(expected)
  })
}

test "a ruling doesn't make a payment recent" with scenarios {
  messages = [
    "P1,1,sending_bank,debit,succeeded,2027-01-04T09:00:01Z",
    "P1,1,receiving_bank,credit,failed,2027-01-04T09:00:02Z",
    "P1,1,settlement,credit,succeeded,2027-01-04T09:00:09Z",
    "P2,1,sending_bank,debit,succeeded,2027-01-04T09:00:01Z",
    "P2,1,receiving_bank,credit,failed,2027-01-04T09:00:02Z",
    "P2,1,sending_bank,reversal,failed,2027-01-04T09:00:09Z",
  ]
  rulings = [
    "P1,1,overrule receiving_bank credit failed,op1",
    "P1,1,overrule receiving_bank credit failed,op2",
    "P2,1,close reversal_failed,op1",
    "P2,1,close reversal_failed,op2",
  ]
  with_tool(() => {
    expect run_on(messages, rulings, flags: since_midnight) == printed("(2 left out)")
  })
}

test "--json leaves out the same payments, and has no count" with scenarios {
  messages = [
    "P1,1,sending_bank,debit,succeeded,2027-01-04T09:00:01Z",
    "P1,1,receiving_bank,credit,succeeded,2027-01-04T09:00:03Z",
    "P2,1,sending_bank,debit,failed,2027-01-07T10:00:01Z",
  ]
  expected = `{"payment":"P2","standing":"failed","action":"retry","attempt":2,`
    + `"attempts":[{"number":1,"standing":"failed","contradictions":[],`
    + `"debit":{"finding":"failed","reports":{"sending_bank":["failed"]}},`
    + `"credit":{"finding":"unknown","reports":{}},"reversal":{"finding":"unknown","reports":{}}}]}`
  with_tool(() => {
    expect run_on(messages, flags: "{since_midnight} --json") == printed(expected)
  })
}
