// People act on what's printed, so these tests give it in full. Each payment has several attempts,
// and the one that matters is neither the first nor the last.
import ./messages { Message, Step }
import ./rulings { Vote }
import ./samples {
  Drawn, Minutes, agreed, assessed, credit, debit, logged, reversal, said, sample_policy,
}

fn between_failures(second: [Message]) -> List<Message> {
  [debit(:failed), debit(:failed, attempt: 3)] + second.map(one => Message { ..one, attempt: 2 })
}

fn text_for_second(second: [Message], now: Int = 0) -> Text {
  as_text("P", assessed(between_failures(second), now))
}

test "the text names the attempt that's owed, paid or not refunded, or the next one to send" {
  owed = [debit(:succeeded), credit(:failed)]
  expect text_for_second(owed)
    == "P reversal_due reverse: return the debit of attempt 2 to the payer\n"
  expect text_for_second([debit(:succeeded), credit(:succeeded)])
    == "P paid done: attempt 2 reached the payee\n"
  expect text_for_second(owed + [reversal(:failed)])
    == "P reversal_failed escalate: a person must look at attempt 2\n"
  expect text_for_second(owed + [reversal(:succeeded)]) == "P failed retry: attempt 4 may be sent\n"
}

test "the text names the unknown step, its attempt, whom to ask and when" {
  expect text_for_second([debit(:succeeded, at: 10)], now: 11)
    == "P credit_unknown wait: credit of attempt 2, ask receiving_bank and settlement"
      + " at 1970-01-01T00:12:00.000Z, escalate at 1970-01-01T02:10:00.000Z\n"
  expect text_for_second([], now: 5)
    == "P debit_unknown inquire: debit of attempt 2, ask sending_bank and settlement"
      + " at 1970-01-01T00:05:00.000Z, escalate at 1970-01-01T01:05:00.000Z\n"

  reversing = [debit(:succeeded), credit(:failed), logged(:reversal, :requested, at: 10)]
  expect text_for_second(reversing, now: 20)
    == "P reversal_unknown inquire: reversal of attempt 2, ask sending_bank"
      + " at 1970-01-01T00:13:00.000Z, escalate at 1970-01-01T03:10:00.000Z\n"
  expect text_for_second(reversing + [logged(:reversal, :inquired, at: 180)], now: 180)
    == "P reversal_unknown wait: reversal of attempt 2, escalate at 1970-01-01T03:10:00.000Z\n"
  expect text_for_second(reversing, now: 500)
    == "P reversal_unknown escalate: a person must look at the reversal of attempt 2,"
      + " since 1970-01-01T03:10:00.000Z\n"
}

test "the text lists every contradiction of every attempt" {
  messages = [
    debit(:failed),
    credit(:succeeded),
    reversal(:succeeded),
    debit(:failed, attempt: 2),
    credit(:succeeded, attempt: 3),
    debit(:succeeded, attempt: 5),
    debit(:failed, attempt: 5),
    credit(:succeeded, attempt: 5),
    credit(:failed, attempt: 5),
    reversal(:succeeded, attempt: 5),
    reversal(:failed, attempt: 5),
    debit(:failed, attempt: 6),
  ]
  expected = """
    P conflict escalate: a person must look at attempt 5
      attempt 1: the payee was credited, but the debit failed
      attempt 1: the payer was refunded, but the debit failed
      attempt 1: the payee was credited, and the payer was refunded too
      attempt 1: the payee was credited by more than one attempt
      attempt 1 reports: sending_bank debit failed, receiving_bank credit succeeded, sending_bank reversal succeeded
      attempt 3: the payee was credited by more than one attempt
      attempt 3 reports: receiving_bank credit succeeded
      attempt 5: the debit is reported as both succeeded and failed
      attempt 5: the credit is reported as both succeeded and failed
      attempt 5: the reversal is reported as both succeeded and failed
      attempt 5: the payee was credited, but the debit failed
      attempt 5: the payer was refunded, but the debit failed
      attempt 5: the payee was credited, and the payer was refunded too
      attempt 5: the payee was credited by more than one attempt
      attempt 5 reports: sending_bank debit succeeded, sending_bank debit failed, receiving_bank credit succeeded, receiving_bank credit failed, sending_bank reversal succeeded, sending_bank reversal failed
      also debit_unknown inquire: debit of attempt 4, ask sending_bank and settlement at 1970-01-01T00:00:00.000Z, escalate at 1970-01-01T01:00:00.000Z
    """
  expect as_text("P", assessed(messages, now: 0)) == "{expected}\n"
}

test "the reports leave out hearsay and silence, and don't follow the table's order" {
  var policy = sample_policy()
  policy.debit.authorities = [:settlement, :sending_bank, :settlement]
  messages = [
    said(:settlement, :debit, :succeeded),
    said(:network, :debit, :succeeded),
    said(:settlement, :reversal, :failed),
    debit(:failed),
    credit(:pending),
  ]
  expect as_text("P", assessed(messages, policy: policy)).lines()[2]
    == "  attempt 1 reports: sending_bank debit failed, settlement debit succeeded"
}

test "the JSON gives each attempt its own standing, follow-up and reports" {
  messages = [
    debit(:succeeded),
    credit(:failed),
    reversal(:pending),
    reversal(:succeeded),
    said(:network, :reversal, :timeout),
    debit(:succeeded, attempt: 2),
    credit(:failed, attempt: 2),
    said(:settlement, :reversal, :failed, at: 10, attempt: 2),
    logged(:debit, :requested, at: 185, attempt: 3),
  ]
  debit_and_credit = `"debit":{"finding":"succeeded","reports":{"sending_bank":["succeeded"]}},`
    + `"credit":{"finding":"failed","reports":{"receiving_bank":["failed"]}}`
  overdue = `"follow_up":{"step":"reversal","ask":["sending_bank"],`
    + `"escalate_at":"1970-01-01T03:10:00.000Z"}`
  expect as_json("P", assessed(messages, now: 200))
    == [
      `{"payment":"P","standing":"reversal_unknown","action":"escalate","attempt":2`,
      overdue,
      `"attempts":[{"number":1,"standing":"reversed","contradictions":[]`,
      debit_and_credit,
      `"reversal":{"finding":"succeeded"`,
      `"reports":{"sending_bank":["succeeded","pending"],"network":["timeout"]}}}`,
      `{"number":2,"standing":"reversal_unknown","contradictions":[]`,
      overdue,
      debit_and_credit,
      `"reversal":{"finding":"unknown","reports":{"settlement":["failed"]}}}`,
      `{"number":3,"standing":"debit_unknown","contradictions":[]`,
      `"follow_up":{"step":"debit","ask":["sending_bank","settlement"]`,
      `"inquire_at":"1970-01-01T03:06:00.000Z","escalate_at":"1970-01-01T04:05:00.000Z"}`,
      `"debit":{"finding":"unknown","reports":{}}`,
      `"credit":{"finding":"unknown","reports":{}}`,
      `"reversal":{"finding":"unknown","reports":{}}}]}` + "\n",
    ].join(",")
}

fn with_rulings() -> Assessment {
  messages = [
    credit(:succeeded, attempt: 2),
    credit(:succeeded, attempt: 10),
    credit(:failed, attempt: 10),
    debit(:failed, attempt: 10),
  ]
  votes = agreed(:overrule(:sending_bank, :debit, :failed), attempt: 10)
    + [Vote { attempt: 10, ruling: :overrule(:receiving_bank, :credit, :succeeded), by: "Z" }]
    + agreed(:overrule(:receiving_bank, :credit, :failed), attempt: 10)
    + agreed(:close(:paid_twice), attempt: 2)
    + [Vote { attempt: 2, ruling: :close(:paid_twice), by: "OP10" }]
  assessed(messages, votes: votes)
}

test "the text ends with the rulings, by attempt and then alphabetically" {
  expected = """
    P conflict escalate: a person must look at attempt 10
      attempt 10: the payee was credited by more than one attempt
      attempt 10 reports: receiving_bank credit succeeded
      also debit_unknown inquire: debit of attempt 1, ask sending_bank and settlement at 1970-01-01T00:00:00.000Z, escalate at 1970-01-01T01:00:00.000Z
      attempt 2 ruling: close paid_twice, by op1 and op10 and op2
      attempt 10 ruling: overrule receiving_bank credit failed, by op1 and op2
      attempt 10 ruling: overrule receiving_bank credit succeeded, by z, awaits a second person
      attempt 10 ruling: overrule sending_bank debit failed, by op1 and op2
    """
  expect as_text("P", with_rulings()) == "{expected}\n"
}

test "the JSON gives each attempt its own rulings, and no list if it has none" {
  attempts = as_json("P", with_rulings()).split_text(`{"number":`).map(part => copy part)
  expect not attempts[1].contains("rulings")
  expect attempts[2].ends_with(
    `"rulings":[{"ruling":"close paid_twice","by":["op1","op10","op2"],"in_force":true}]},`
  )
  expect attempts[3].ends_with(
    [
      `"rulings":[{"ruling":"overrule receiving_bank credit failed","by":["op1","op2"],"in_force":true}`,
      `{"ruling":"overrule receiving_bank credit succeeded","by":["z"],"in_force":false}`,
      `{"ruling":"overrule sending_bank debit failed","by":["op1","op2"],"in_force":true}]}]}`,
    ].join(",") + "\n"
  )
}

test "an id can't break out of its JSON string" {
  id = `P","action":"retry\`
  printed = json.parse(as_json(id, assessed([], now: 0)))
  expect printed.at("payment").text() == id
  expect printed.at("action").text() == "inquire"
}

fn texts(list: json.Node) -> List<Text> { list.items().map(item => item.text()) }

test "the JSON has every report that was made, in its place, and no other" (
  drawn: List<Drawn>,
  now: Minutes,
) {
  messages = drawn.map(one => one.message())
  var made = Set<Text>()
  for message in messages {
    if message.event is :reported(from, status) {
      made.add("{message.attempt} {message.step} {from} {status}")
    }
  }

  printed = json.parse(as_json("P", assessed(messages, now)))
  var shown = Set<Text>()
  for attempt in printed.at("attempts").items() {
    for step in Step.all {
      for report in attempt.at(step.name).at("reports").entries() {
        for status in texts(report.value) {
          shown.add("{attempt.at("number").int()} {step} {report.name} {status}")
        }
      }
    }
  }

  expect shown == made
}

test "the JSON has the library's decision, and every contradiction" (
  drawn: List<Drawn>,
  now: Minutes,
) {
  assessment = assessed(drawn.map(one => one.message()), now)
  printed = json.parse(as_json("P", assessment))
  expect printed.at("standing").text() == assessment.standing.name
  expect printed.at("action").text() == assessment.action.name
  expect printed.at("attempt").int() == assessment.attempt
  expect printed.at("attempts").items().count() == assessment.attempts.size
  for at, attempt in assessment.attempts {
    shown = printed.at("attempts").item(at)
    expect shown.at("standing").text() == attempt.standing.name
    expect texts(shown.at("contradictions")) == attempt.contradictions.map(one => "{one}")
  }
}
