test "only a try that certainly sent nothing makes way for another" {
  again = each(Step.retry(true), Step.revive(true))
  for (outcome, last) in [
    (Outcome.deferred, "b"),
    (:refused, "b"),
    (:accepted, "a"),
    (:unknown, "a"),
  ] {
    steps: List<Step> = [:clear("a", true), :end_try("a", outcome, true), again, :clear("b", true)]
    expect replay(steps).copies == [last]
  }
}

test "a try that wasn't cleared can't undo the one that was" {
  steps: List<Step> = [
    :clear("a", true),
    :clear("b", true),
    :end_try("b", :deferred, true),
    :clear("c", true),
  ]
  expect replay(steps).copies == ["a"]
}

test "a try that was cut short leaves the email unconfirmed" {
  var delivery = Delivery { id: 1, status: :sending, try_id: "a" }
  expect not delivery.review(is_current: each(true, false))
  expect delivery.status == :unconfirmed
}

expect replay([:review(true), :clear("a", false)]).copies.is_empty()

test "superseding stops an email that's queued, but not one that has been cleared" {
  expect replay([:supersede]).status == :superseded
  for (outcome, status) in [(Outcome.accepted, Status.sent), (:deferred, :superseded)] {
    expect replay([:clear("a", true), :supersede, :end_try("a", outcome, false)]).status == status
  }
}

test "an email that isn't needed stays that way, unless it was superseded first or is revived" {
  expect replay([:dismiss(true), :revive(true), :clear("a", true)]).copies == ["a"]
  expect replay([:dismiss(false)]).status == :superseded
  expect replay([:dismiss(true), :supersede, :retry(true), :clear("a", true)]).status == :not_needed
}
