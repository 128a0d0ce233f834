const banks: List<Participant> = [:sending_bank, :settlement]

fn after(events: [Event]) -> Evidence {
  var evidence = Evidence.new()
  for event in events { evidence.record(event, Moment.epoch()) }
  evidence
}

test "an authority's answer settles a step" {
  expect after([:reported(:sending_bank, :succeeded)]).finding(banks) == :succeeded
  expect after([:reported(:settlement, :failed)]).finding(banks) == :failed
}

test "silence and hearsay settle nothing" {
  silence: Status = each(:pending, :timeout, :not_found)
  expect after([:requested, :inquired, :reported(:sending_bank, silence)]).finding(banks)
    == :unknown
  expect after([:reported(:network, each(Status.all))]).finding(banks) == :unknown
}

test "authorities that disagree, even with themselves, leave a step disputed" {
  other = each(banks)
  evidence = after([:reported(:sending_bank, :succeeded), :reported(other, :failed)])
  expect evidence.finding(banks) == :disputed
}

test "a late pending doesn't undo an answer" {
  evidence = after([:reported(:sending_bank, :succeeded), :reported(:sending_bank, :pending)])
  expect evidence.finding(banks) == :succeeded
}

test "asking about a step that nobody can find doesn't begin it" {
  expect not after([:inquired, :reported(:network, :not_found)]).has_begun()
  expect after([:requested]).has_begun()
  expect after([:reported(:network, :failed)]).has_begun()
  expect not after([:reported(:network, :failed)]).may_have_moved()
}

test "the earliest message and the latest inquiry are kept" {
  var evidence = Evidence.new()
  for second in [20, 10, 40, 30] { evidence.record(:inquired, Moment.from_seconds(second)) }
  expect evidence.first_heard == Moment.from_seconds(10)
  expect evidence.last_inquiry == Moment.from_seconds(40)
}
