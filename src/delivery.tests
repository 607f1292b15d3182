test "only a try that certainly sent nothing makes way for another" {
  for (outcome, last) in [
    (Outcome.deferred, "b"),
    (:refused, "b"),
    (:accepted, "a"),
    (:unknown, "a"),
  ] {
    steps: List<Step> = [:clear("a", true), :end_try("a", outcome), :retry, :clear("b", true)]
    expect possible_copies(steps) == [last]
  }
}

test "a try that wasn't cleared can't undo the one that was" {
  steps: List<Step> = [
    :clear("a", true),
    :clear("b", true),
    :end_try("b", :deferred),
    :clear("c", true),
  ]
  expect possible_copies(steps) == ["a"]
}

test "a try that was cut short leaves the email unconfirmed" {
  var delivery = Delivery { id: 1, status: :sending, try_id: "a" }
  expect not delivery.review(is_current: each(true, false))
  expect delivery.status == :unconfirmed
}

expect possible_copies([:review(true), :clear("a", false)]).is_empty()
