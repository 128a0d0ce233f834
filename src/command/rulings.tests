// What the command prints once people have ruled.
import server/scenarios { run_command, write_file }
import ../main { csv_file, noon, printed, run_on, with_tool }
import ../samples { rulings_header }

test "a ruling is in force once two different people have made it" with scenarios {
  messages = [
    "P1,1,sending_bank,debit,succeeded,2027-01-07T09:00:00Z",
    "P1,1,receiving_bank,credit,failed,2027-01-07T09:00:02Z",
    "P1,1,settlement,credit,succeeded,2027-01-07T10:00:00Z",
    "P2,1,sending_bank,debit,succeeded,2027-01-07T09:00:00Z",
    "P2,1,receiving_bank,credit,failed,2027-01-07T09:00:02Z",
    "P2,1,settlement,credit,succeeded,2027-01-07T10:00:00Z",
    "P3,1,sending_bank,debit,succeeded,2027-01-07T09:00:00Z",
    "P3,1,receiving_bank,credit,failed,2027-01-07T09:00:02Z",
    "P3,1,settlement,credit,succeeded,2027-01-07T10:00:00Z",
  ]
  rulings = [
    "P1,1,overrule receiving_bank credit failed,OP2",
    "P2,1,overrule receiving_bank credit failed,op1",
    "P1,1,overrule receiving_bank credit failed,op1",
    "P2,1,overrule receiving_bank credit failed,OP1",
    "P3,1,overrule settlement credit succeeded,op2",
    "P3,1,overrule receiving_bank credit failed,op1",
  ]
  expected = """
    P1 paid done: attempt 1 reached the payee
      attempt 1 ruling: overrule receiving_bank credit failed, by op1 and op2
    P2 conflict escalate: a person must look at attempt 1
      attempt 1: the credit is reported as both succeeded and failed
      attempt 1 reports: sending_bank debit succeeded, receiving_bank credit failed, settlement credit succeeded
      attempt 1 ruling: overrule receiving_bank credit failed, by op1, awaits a second person
    P3 conflict escalate: a person must look at attempt 1
      attempt 1: the credit is reported as both succeeded and failed
      attempt 1 reports: sending_bank debit succeeded, receiving_bank credit failed, settlement credit succeeded
      attempt 1 ruling: overrule receiving_bank credit failed, by op1, awaits a second person
      attempt 1 ruling: overrule settlement credit succeeded, by op2, awaits a second person
    """
  with_tool(() => {
    expect run_on(messages, rulings, now: noon) == printed(expected)
  })
}

test "a second file of rulings adds to the first" with scenarios {
  with_tool(() => {
    for name in ["op1", "op2"] {
      write_file(name, csv_file(rulings_header, [
        "P5,1,overrule receiving_bank credit failed,{name}",
      ]))
    }

    expect run_command("table messages settlement --rulings op1 --rulings op2").stdout
      .contains("P5 paid done")
  })
}

test "an overrule covers a report's repeats, and nobody else's report" with scenarios {
  messages = [
    "P1,1,sending_bank,debit,succeeded,2027-01-07T09:00:00Z",
    "P1,1,receiving_bank,credit,failed,2027-01-07T09:00:02Z",
    "P1,1,settlement,credit,succeeded,2027-01-07T10:00:00Z",
    "P1,1,settlement,credit,succeeded,2027-01-07T11:30:00Z",
    "P2,1,sending_bank,debit,succeeded,2027-01-07T09:00:00Z",
    "P2,1,receiving_bank,credit,failed,2027-01-07T09:00:02Z",
    "P2,1,settlement,credit,succeeded,2027-01-07T10:00:00Z",
    "P2,1,receiving_bank,credit,succeeded,2027-01-07T09:30:00Z",
  ]
  rulings = [
    "P1,1,overrule settlement credit succeeded,op1",
    "P1,1,overrule settlement credit succeeded,op2",
    "P2,1,overrule settlement credit succeeded,op1",
    "P2,1,overrule settlement credit succeeded,op2",
  ]
  expected = """
    P1 reversal_due reverse: return the debit of attempt 1 to the payer
      attempt 1 ruling: overrule settlement credit succeeded, by op1 and op2
    P2 conflict escalate: a person must look at attempt 1
      attempt 1: the credit is reported as both succeeded and failed
      attempt 1 reports: sending_bank debit succeeded, receiving_bank credit succeeded, receiving_bank credit failed
      attempt 1 ruling: overrule settlement credit succeeded, by op1 and op2
    """
  with_tool(() => {
    expect run_on(messages, rulings, now: noon) == printed(expected)
  })
}

test "overruling a failed reversal ends its conflict, and advises no second one" with scenarios {
  messages = [
    "P1,1,sending_bank,debit,succeeded,2027-01-07T09:00:00Z",
    "P1,1,receiving_bank,credit,failed,2027-01-07T09:00:02Z",
    "P1,1,us,reversal,requested,2027-01-07T09:01:00Z",
    "P1,1,sending_bank,reversal,failed,2027-01-07T09:01:02Z",
    "P1,1,us,reversal,requested,2027-01-07T11:00:00Z",
    "P1,1,sending_bank,reversal,succeeded,2027-01-07T11:00:02Z",
    "P2,1,sending_bank,debit,succeeded,2027-01-07T09:00:00Z",
    "P2,1,receiving_bank,credit,failed,2027-01-07T09:00:02Z",
    "P2,1,us,reversal,requested,2027-01-07T09:01:00Z",
    "P2,1,sending_bank,reversal,failed,2027-01-07T09:01:02Z",
  ]
  rulings = [
    "P1,1,overrule sending_bank reversal failed,op1",
    "P1,1,overrule sending_bank reversal failed,op2",
    "P2,1,overrule sending_bank reversal failed,op1",
    "P2,1,overrule sending_bank reversal failed,op2",
  ]
  expected = """
    P1 reversed retry: attempt 2 may be sent
      attempt 1 ruling: overrule sending_bank reversal failed, by op1 and op2
    P2 reversal_unknown inquire: reversal of attempt 1, ask sending_bank and settlement at 2027-01-07T09:06:00.000Z, escalate at 2027-01-08T09:01:00.000Z
      attempt 1 ruling: overrule sending_bank reversal failed, by op1 and op2
    """
  with_tool(() => {
    expect run_on(messages, rulings, now: noon) == printed(expected)
  })
}

test "an overruled report is hearsay, and doesn't supply the other answer" with scenarios {
  messages = [
    "P1,1,sending_bank,debit,failed,2027-01-07T11:00:00Z",
    "P1,1,settlement,credit,succeeded,2027-01-07T11:10:00Z",
    "P2,1,sending_bank,debit,succeeded,2027-01-07T09:00:00Z",
    "P2,1,receiving_bank,credit,failed,2027-01-07T09:00:02Z",
    "P2,1,settlement,credit,succeeded,2027-01-07T10:00:00Z",
  ]
  rulings = [
    "P1,1,overrule settlement credit succeeded,op1",
    "P1,1,overrule settlement credit succeeded,op2",
    "P2,1,overrule settlement credit succeeded,op1",
    "P2,1,overrule settlement credit succeeded,op2",
    "P2,1,overrule receiving_bank credit failed,op1",
    "P2,1,overrule receiving_bank credit failed,op2",
  ]
  expected = """
    P1 credit_unknown inquire: credit of attempt 1, ask receiving_bank and settlement at 2027-01-07T11:01:30.000Z, escalate at 2027-01-07T13:00:00.000Z
      attempt 1 ruling: overrule settlement credit succeeded, by op1 and op2
    P2 credit_unknown escalate: a person must look at the credit of attempt 1, since 2027-01-07T11:00:00.000Z
      attempt 1 ruling: overrule receiving_bank credit failed, by op1 and op2
      attempt 1 ruling: overrule settlement credit succeeded, by op1 and op2
    """
  with_tool(() => {
    expect run_on(messages, rulings, now: noon) == printed(expected)
  })
}

test "a close covers only its own trouble, on its own attempt" with scenarios {
  messages = [
    "P1,1,sending_bank,debit,succeeded,2027-01-07T09:01:00Z",
    "P1,1,receiving_bank,credit,succeeded,2027-01-07T09:01:02Z",
    "P1,2,sending_bank,debit,succeeded,2027-01-07T09:02:00Z",
    "P1,2,receiving_bank,credit,succeeded,2027-01-07T09:02:02Z",
    "P2,1,sending_bank,debit,succeeded,2027-01-07T09:01:00Z",
    "P2,1,receiving_bank,credit,succeeded,2027-01-07T09:01:02Z",
    "P2,2,sending_bank,debit,succeeded,2027-01-07T09:02:00Z",
    "P2,2,receiving_bank,credit,succeeded,2027-01-07T09:02:02Z",
    "P2,3,sending_bank,debit,succeeded,2027-01-07T09:03:00Z",
    "P2,3,receiving_bank,credit,succeeded,2027-01-07T09:03:02Z",
    "P3,1,sending_bank,debit,succeeded,2027-01-07T09:01:00Z",
    "P3,1,receiving_bank,credit,succeeded,2027-01-07T09:01:02Z",
    "P3,2,sending_bank,debit,succeeded,2027-01-07T09:02:00Z",
    "P3,2,receiving_bank,credit,succeeded,2027-01-07T09:02:02Z",
    "P3,2,settlement,credit,failed,2027-01-07T10:00:00Z",
  ]
  rulings = [
    "P1,1,close paid_twice,op1",
    "P1,1,close paid_twice,op2",
    "P1,2,close paid_twice,op1",
    "P1,2,close paid_twice,op2",
    "P2,1,close paid_twice,op1",
    "P2,1,close paid_twice,op2",
    "P2,2,close paid_twice,op1",
    "P2,2,close paid_twice,op2",
    "P3,1,close paid_twice,op1",
    "P3,1,close paid_twice,op2",
    "P3,2,close paid_twice,op1",
    "P3,2,close paid_twice,op2",
  ]
  expected = """
    P1 closed done: attempt 2 was put right by hand
      attempt 1 ruling: close paid_twice, by op1 and op2
      attempt 2 ruling: close paid_twice, by op1 and op2
    P2 conflict escalate: a person must look at attempt 3
      attempt 3: the payee was credited by more than one attempt
      attempt 3 reports: sending_bank debit succeeded, receiving_bank credit succeeded
      attempt 1 ruling: close paid_twice, by op1 and op2
      attempt 2 ruling: close paid_twice, by op1 and op2
    P3 conflict escalate: a person must look at attempt 2
      attempt 2: the credit is reported as both succeeded and failed
      attempt 2 reports: sending_bank debit succeeded, receiving_bank credit succeeded, settlement credit failed
      attempt 1 ruling: close paid_twice, by op1 and op2
      attempt 2 ruling: close paid_twice, by op1 and op2
    """
  with_tool(() => {
    expect run_on(messages, rulings, now: noon) == printed(expected)
  })
}

test "a closed attempt is neither retried nor reversed" with scenarios {
  messages = [
    "P1,1,sending_bank,debit,succeeded,2027-01-07T09:00:00Z",
    "P1,1,receiving_bank,credit,failed,2027-01-07T09:00:02Z",
    "P1,1,us,reversal,requested,2027-01-07T09:01:00Z",
    "P1,1,sending_bank,reversal,failed,2027-01-07T09:01:02Z",
    "P1,2,sending_bank,debit,failed,2027-01-07T11:00:00Z",
    "P2,1,sending_bank,debit,succeeded,2027-01-07T09:01:00Z",
    "P2,1,receiving_bank,credit,succeeded,2027-01-07T09:01:02Z",
    "P2,2,sending_bank,debit,succeeded,2027-01-07T09:02:00Z",
    "P2,2,receiving_bank,credit,succeeded,2027-01-07T09:02:02Z",
    "P2,2,settlement,credit,failed,2027-01-07T10:00:00Z",
    "P3,1,sending_bank,debit,succeeded,2027-01-07T09:00:00Z",
    "P3,1,receiving_bank,credit,failed,2027-01-07T09:00:02Z",
    "P3,1,us,reversal,requested,2027-01-07T09:01:00Z",
    "P3,1,sending_bank,reversal,failed,2027-01-07T09:01:02Z",
    "P3,1,settlement,reversal,succeeded,2027-01-07T11:00:00Z",
  ]
  rulings = [
    "P1,1,close reversal_failed,op1",
    "P1,1,close reversal_failed,op2",
    "P2,2,close paid_twice,op1",
    "P2,2,close paid_twice,op2",
    "P2,2,overrule receiving_bank credit succeeded,op1",
    "P2,2,overrule receiving_bank credit succeeded,op2",
    "P3,1,close reversal_failed,op1",
    "P3,1,close reversal_failed,op2",
  ]
  expected = """
    P1 closed done: attempt 1 was put right by hand
      attempt 1 ruling: close reversal_failed, by op1 and op2
    P2 closed done: attempt 2 was put right by hand
      attempt 2 ruling: close paid_twice, by op1 and op2
      attempt 2 ruling: overrule receiving_bank credit succeeded, by op1 and op2
    P3 conflict escalate: a person must look at attempt 1
      attempt 1: the reversal is reported as both succeeded and failed
      attempt 1 reports: sending_bank debit succeeded, receiving_bank credit failed, sending_bank reversal failed, settlement reversal succeeded
      attempt 1 ruling: close reversal_failed, by op1 and op2
    """
  with_tool(() => {
    expect run_on(messages, rulings, now: noon) == printed(expected)
  })
}

test "--json keeps what was overruled, and ends an attempt with its rulings" with scenarios {
  messages = [
    "P1,1,sending_bank,debit,succeeded,2027-01-07T09:00:00Z",
    "P1,1,receiving_bank,credit,failed,2027-01-07T09:00:02Z",
    "P1,1,settlement,credit,succeeded,2027-01-07T10:00:00Z",
    "P2,1,sending_bank,debit,succeeded,2027-01-07T09:01:00Z",
    "P2,1,receiving_bank,credit,succeeded,2027-01-07T09:01:02Z",
    "P2,1,sending_bank,reversal,succeeded,2027-01-07T10:00:00Z",
    "P3,1,sending_bank,debit,succeeded,2027-01-07T09:01:00Z",
    "P3,1,receiving_bank,credit,succeeded,2027-01-07T09:01:02Z",
  ]
  rulings = [
    "P1,1,overrule receiving_bank credit failed,op1",
    "P1,1,overrule receiving_bank credit failed,op2",
    "P1,1,overrule settlement credit succeeded,op3",
    "P2,1,close credited_and_reversed,op1",
    "P2,1,close credited_and_reversed,op2",
  ]
  expected = [
    `{"payment":"P1","standing":"paid","action":"done","attempt":1,`
      + `"attempts":[{"number":1,"standing":"paid","contradictions":[],`
      + `"debit":{"finding":"succeeded","reports":{"sending_bank":["succeeded"]}},`
      + `"credit":{"finding":"succeeded","reports":{"receiving_bank":["failed"],"settlement":["succeeded"]}},`
      + `"reversal":{"finding":"unknown","reports":{}},`
      + `"rulings":[{"ruling":"overrule receiving_bank credit failed","by":["op1","op2"],"in_force":true},`
      + `{"ruling":"overrule settlement credit succeeded","by":["op3"],"in_force":false}]}]}`,
    `{"payment":"P2","standing":"closed","action":"done","attempt":1,`
      + `"attempts":[{"number":1,"standing":"closed","contradictions":[],`
      + `"debit":{"finding":"succeeded","reports":{"sending_bank":["succeeded"]}},`
      + `"credit":{"finding":"succeeded","reports":{"receiving_bank":["succeeded"]}},`
      + `"reversal":{"finding":"succeeded","reports":{"sending_bank":["succeeded"]}},`
      + `"rulings":[{"ruling":"close credited_and_reversed","by":["op1","op2"],"in_force":true}]}]}`,
    `{"payment":"P3","standing":"paid","action":"done","attempt":1,`
      + `"attempts":[{"number":1,"standing":"paid","contradictions":[],`
      + `"debit":{"finding":"succeeded","reports":{"sending_bank":["succeeded"]}},`
      + `"credit":{"finding":"succeeded","reports":{"receiving_bank":["succeeded"]}},`
      + `"reversal":{"finding":"unknown","reports":{}}}]}`,
  ].join("\n")
  with_tool(() => {
    expect run_on(messages, rulings, now: noon, flags: "--json") == printed(expected)
  })
}
