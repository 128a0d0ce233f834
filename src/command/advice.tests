// What the command advises when a payment has several attempts, or an attempt has a reversal.
import server/scenarios
import ../main { printed, run_on, table_file, with_tool }

test "a refund that's owed shows behind another attempt's conflict" with scenarios {
  messages = [
    "P1,1,sending_bank,debit,failed,2027-01-07T09:00:00Z",
    "P1,2,sending_bank,debit,succeeded,2027-01-07T09:05:00Z",
    "P1,2,receiving_bank,credit,failed,2027-01-07T09:05:02Z",
    "P1,1,settlement,debit,succeeded,2027-01-07T10:00:00Z",
  ]
  expected = """
    P1 conflict escalate: a person must look at attempt 1
      attempt 1: the debit is reported as both succeeded and failed
      attempt 1 reports: sending_bank debit failed, settlement debit succeeded
      also reversal_due reverse: return the debit of attempt 2 to the payer
    """
  with_tool(() => { expect run_on(messages) == printed(expected) })
}

test "each other attempt that needs something has a line, escalated or not" with scenarios {
  messages = [
    "P1,5,us,debit,requested,2027-01-07T10:09:00Z",
    "P1,1,sending_bank,debit,failed,2027-01-07T06:00:00Z",
    "P1,2,sending_bank,debit,succeeded,2027-01-07T06:30:00Z",
    "P1,2,receiving_bank,credit,failed,2027-01-07T06:30:02Z",
    "P1,2,sending_bank,reversal,failed,2027-01-07T06:40:00Z",
    "P1,3,network,debit,timeout,2027-01-07T07:00:00Z",
    "P2,1,sending_bank,debit,succeeded,2027-01-07T10:00:00Z",
    "P2,1,receiving_bank,credit,failed,2027-01-07T10:00:02Z",
    "P2,2,sending_bank,debit,succeeded,2027-01-07T10:01:00Z",
    "P2,2,receiving_bank,credit,failed,2027-01-07T10:01:02Z",
    "P2,3,sending_bank,debit,succeeded,2027-01-07T10:02:00Z",
    "P2,3,receiving_bank,credit,succeeded,2027-01-07T10:02:02Z",
  ]
  expected = """
    P1 debit_unknown escalate: a person must look at the debit of attempt 3, since 2027-01-07T09:00:00.000Z
      also reversal_failed escalate: a person must look at attempt 2
      also debit_unknown inquire: debit of attempt 4, ask sending_bank and settlement at 2027-01-07T10:10:00.000Z, escalate at 2027-01-07T12:10:00.000Z
      also debit_unknown wait: debit of attempt 5, ask sending_bank and settlement at 2027-01-07T10:10:30.000Z, escalate at 2027-01-07T12:09:00.000Z
    P2 reversal_due reverse: return the debit of attempt 2 to the payer
      also reversal_due reverse: return the debit of attempt 1 to the payer
    """
  with_tool(() => { expect run_on(messages) == printed(expected) })
}

test "a reversal isn't overdue before it has begun" with scenarios {
  messages = [
    "P1,1,sending_bank,debit,succeeded,2027-01-04T10:00:00Z",
    "P1,1,settlement,reversal,not_found,2027-01-04T18:00:00Z",
    "P1,1,receiving_bank,credit,failed,2027-01-07T10:00:00Z",
    "P1,1,us,reversal,requested,2027-01-07T10:09:00Z",
    "P2,1,sending_bank,debit,succeeded,2027-01-04T10:00:00Z",
    "P2,1,us,reversal,inquired,2027-01-07T09:50:00Z",
    "P2,1,receiving_bank,credit,failed,2027-01-07T09:45:00Z",
    "P2,1,network,reversal,pending,2027-01-07T10:00:00Z",
    "P3,1,sending_bank,debit,succeeded,2027-01-04T10:00:00Z",
    "P3,1,settlement,reversal,not_found,2027-01-04T18:00:00Z",
    "P3,1,receiving_bank,credit,failed,2027-01-06T10:00:00Z",
    "P3,1,us,reversal,requested,2027-01-06T10:10:00Z",
    "P3,1,us,reversal,requested,2027-01-07T10:00:00Z",
  ]
  expected = """
    P1 reversal_unknown wait: reversal of attempt 1, ask sending_bank and settlement at 2027-01-07T10:14:00.000Z, escalate at 2027-01-08T10:09:00.000Z
    P2 reversal_unknown inquire: reversal of attempt 1, ask sending_bank and settlement at 2027-01-07T10:05:00.000Z, escalate at 2027-01-08T10:00:00.000Z
    P3 reversal_unknown escalate: a person must look at the reversal of attempt 1, since 2027-01-07T10:10:00.000Z
    """
  with_tool(() => { expect run_on(messages) == printed(expected) })
}

test "an inquiry counts if the reversal starts in the future, or at that moment" with scenarios {
  messages = [
    "P1,1,sending_bank,debit,succeeded,2027-01-07T09:00:00Z",
    "P1,1,receiving_bank,credit,failed,2027-01-07T09:00:02Z",
    "P1,1,us,reversal,requested,2072-01-07T09:01:00Z",
    "P1,1,us,reversal,inquired,2027-01-07T10:00:00Z",
    "P2,1,sending_bank,debit,succeeded,2027-01-07T09:00:00Z",
    "P2,1,receiving_bank,credit,failed,2027-01-07T09:00:02Z",
    "P2,1,us,reversal,requested,2027-01-07T10:00:00Z",
    "P2,1,us,reversal,inquired,2027-01-07T10:00:00Z",
  ]
  expected = """
    P1 reversal_unknown wait: reversal of attempt 1, ask sending_bank and settlement at 2027-01-07T11:00:00.000Z, escalate at 2027-01-08T10:00:00.000Z
    P2 reversal_unknown wait: reversal of attempt 1, ask sending_bank and settlement at 2027-01-07T11:00:00.000Z, escalate at 2027-01-08T10:00:00.000Z
    """
  with_tool(() => { expect run_on(messages) == printed(expected) })
}

test "a reversal reaches a person in time, while the debit or the credit is unknown"
    with scenarios {
  messages = [
    "P1,1,sending_bank,debit,succeeded,2027-01-07T10:00:00Z",
    "P1,1,network,credit,timeout,2027-01-07T10:01:00Z",
    "P1,1,sending_bank,reversal,pending,2027-01-07T10:05:00Z",
    "P1,1,us,credit,inquired,2027-01-09T10:05:00Z",
    "P2,1,network,debit,timeout,2027-01-07T10:00:00Z",
    "P2,1,us,reversal,requested,2027-01-08T10:05:00Z",
    "P3,1,network,debit,timeout,2027-01-07T10:00:00Z",
    "P3,1,us,reversal,requested,2027-01-08T10:05:01Z",
    "P3,1,us,debit,inquired,2027-01-09T10:00:00Z",
    "P3,1,us,reversal,inquired,2027-01-09T10:00:00Z",
  ]
  expected = """
    P1 credit_unknown escalate: a person must look at the reversal of attempt 1, since 2027-01-08T10:05:00.000Z
    P2 debit_unknown escalate: a person must look at the reversal of attempt 1, since 2027-01-09T10:05:00.000Z
    P3 debit_unknown wait: reversal of attempt 1, escalate at 2027-01-09T10:05:01.000Z
    """
  follow_up = `"follow_up":{"step":"reversal","ask":["sending_bank","settlement"],`
    + `"escalate_at":"2027-01-08T10:05:00.000Z"}`
  first_as_json = [
    `{"payment":"P1","standing":"credit_unknown","action":"escalate","attempt":1`,
    follow_up,
    `"attempts":[{"number":1,"standing":"credit_unknown","contradictions":[]`,
    follow_up,
    `"debit":{"finding":"succeeded","reports":{"sending_bank":["succeeded"]}}`,
    `"credit":{"finding":"unknown","reports":{"network":["timeout"]}}`,
    `"reversal":{"finding":"unknown","reports":{"sending_bank":["pending"]}}}]}`,
  ].join(",")
  slow = table_file.utf8_lossy().replace(",2h", ",72h")
  now = "2027-01-09T10:05:00Z"
  with_tool(() => {
    expect run_on(messages, now: now, policy: slow) == printed(expected)
    expect run_on(messages, now: now, flags: "--json", policy: slow).stdout.lines()[0]
      == first_as_json
  })
}

test "the more urgent of an attempt's two follow-ups is the one that's printed" with scenarios {
  messages = [
    "P1,1,sending_bank,debit,succeeded,2027-01-07T10:00:00Z",
    "P1,1,sending_bank,reversal,pending,2027-01-07T10:02:00Z",
    "P1,1,us,credit,inquired,2027-01-07T10:05:00Z",
    "P2,1,sending_bank,debit,succeeded,2027-01-07T09:50:00Z",
    "P2,1,us,credit,inquired,2027-01-07T09:58:00Z",
    "P2,1,sending_bank,reversal,pending,2027-01-07T10:08:00Z",
    "P3,1,sending_bank,debit,succeeded,2027-01-07T10:00:00Z",
    "P3,1,sending_bank,reversal,not_found,2027-01-07T10:02:00Z",
    "P3,1,us,credit,inquired,2027-01-07T10:05:00Z",
    "P4,1,sending_bank,debit,succeeded,2027-01-05T10:00:00Z",
    "P4,1,sending_bank,reversal,pending,2027-01-05T10:02:00Z",
    "P5,1,network,debit,timeout,2027-01-07T10:00:00Z",
    "P5,1,us,debit,inquired,2027-01-07T10:05:00Z",
    "P5,1,network,reversal,succeeded,2027-01-07T10:07:00Z",
    "P5,2,sending_bank,debit,succeeded,2027-01-07T10:08:00Z",
    "P5,2,receiving_bank,credit,failed,2027-01-07T10:09:00Z",
  ]
  expected = """
    P1 credit_unknown inquire: reversal of attempt 1, ask sending_bank and settlement at 2027-01-07T10:07:00.000Z, escalate at 2027-01-08T10:02:00.000Z
    P2 credit_unknown wait: credit of attempt 1, ask receiving_bank and settlement at 2027-01-07T10:13:00.000Z, escalate at 2027-01-07T11:50:00.000Z
    P3 credit_unknown wait: credit of attempt 1, ask receiving_bank and settlement at 2027-01-07T10:20:00.000Z, escalate at 2027-01-07T12:00:00.000Z
    P4 credit_unknown escalate: a person must look at the credit of attempt 1, since 2027-01-05T12:00:00.000Z
    P5 reversal_due reverse: return the debit of attempt 2 to the payer
      also debit_unknown wait: reversal of attempt 1, ask sending_bank and settlement at 2027-01-07T10:12:00.000Z, escalate at 2027-01-08T10:07:00.000Z
    """
  with_tool(() => { expect run_on(messages) == printed(expected) })
}

test "of two that are as urgent, the one due first leads, and then the latest" with scenarios {
  messages = [
    "P1,1,sending_bank,debit,succeeded,2027-01-07T09:50:00Z",
    "P1,1,us,credit,inquired,2027-01-07T09:58:00Z",
    "P1,1,us,reversal,requested,2027-01-07T10:07:59Z",
    "P2,1,us,debit,requested,2027-01-07T10:09:00Z",
    "P2,2,us,debit,requested,2027-01-07T10:09:00Z",
    "P3,1,us,debit,requested,2027-01-07T06:00:00Z",
    "P3,2,sending_bank,debit,succeeded,2027-01-07T06:30:00Z",
    "P3,2,receiving_bank,credit,failed,2027-01-07T06:30:02Z",
    "P3,2,sending_bank,reversal,failed,2027-01-07T06:40:00Z",
    "P3,3,us,debit,requested,2027-01-07T07:00:00Z",
    "P4,1,us,debit,requested,2027-01-07T10:00:00Z",
    "P4,2,us,debit,requested,2027-01-07T10:05:00Z",
  ]
  expected = """
    P1 credit_unknown wait: reversal of attempt 1, ask sending_bank and settlement at 2027-01-07T10:12:59.000Z, escalate at 2027-01-08T10:07:59.000Z
    P2 debit_unknown wait: debit of attempt 2, ask sending_bank and settlement at 2027-01-07T10:10:30.000Z, escalate at 2027-01-07T12:09:00.000Z
      also debit_unknown wait: debit of attempt 1, ask sending_bank and settlement at 2027-01-07T10:10:30.000Z, escalate at 2027-01-07T12:09:00.000Z
    P3 reversal_failed escalate: a person must look at attempt 2
      also debit_unknown escalate: a person must look at the debit of attempt 1, since 2027-01-07T08:00:00.000Z
      also debit_unknown escalate: a person must look at the debit of attempt 3, since 2027-01-07T09:00:00.000Z
    P4 debit_unknown inquire: debit of attempt 1, ask sending_bank and settlement at 2027-01-07T10:01:30.000Z, escalate at 2027-01-07T12:00:00.000Z
      also debit_unknown inquire: debit of attempt 2, ask sending_bank and settlement at 2027-01-07T10:06:30.000Z, escalate at 2027-01-07T12:05:00.000Z
    """
  with_tool(() => { expect run_on(messages) == printed(expected) })
}

test "a reversal of a failed debit isn't followed up" with scenarios {
  messages = [
    "P1,1,sending_bank,debit,failed,2027-01-07T10:00:00Z",
    "P1,1,us,reversal,requested,2027-01-07T10:01:00Z",
    "P1,1,sending_bank,reversal,pending,2027-01-07T10:02:00Z",
    "P2,1,sending_bank,debit,failed,2027-01-07T10:00:00Z",
    "P2,1,network,credit,timeout,2027-01-07T10:01:00Z",
    "P2,1,sending_bank,reversal,pending,2027-01-07T10:02:00Z",
    "P2,1,us,credit,inquired,2027-01-07T10:05:00Z",
    "P3,1,sending_bank,debit,failed,2027-01-07T10:00:00Z",
    "P3,1,settlement,reversal,succeeded,2027-01-07T10:02:00Z",
  ]
  expected = """
    P1 failed retry: attempt 2 may be sent
    P2 credit_unknown wait: credit of attempt 1, ask receiving_bank and settlement at 2027-01-07T10:20:00.000Z, escalate at 2027-01-07T12:00:00.000Z
    P3 conflict escalate: a person must look at attempt 1
      attempt 1: the payer was refunded, but the debit failed
      attempt 1 reports: sending_bank debit failed, settlement reversal succeeded
    """
  with_tool(() => { expect run_on(messages) == printed(expected) })
}
