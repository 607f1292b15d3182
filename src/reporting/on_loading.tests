import ../recompute { amend }
import ../samples { hours, plan, shifting }

fn reported(before: Diagram, amendment: Amendment) -> List<Duration> {
  short_rests(amend(before, amendment), amendment).map(found => found.length())
}

test "a rest of exactly the minimum is enough" {
  expect reported(plan(14), shifting(1, [("a", hours(12, 22))])).is_empty()
  expect reported(plan(14), shifting(1, [("a", hours(12, 23))])) == [11h]
  expect reported(plan(14), shifting(1, [("b", hours(20, 50))])) == [0s]
}

test "a rest that was planned short is reported only if it shrinks" {
  expect reported(plan(10), shifting(1, [("a", hours(11, 20))])).is_empty()
  expect reported(plan(10), shifting(1, [("a", hours(12, 19))])).is_empty()
  expect reported(plan(10), shifting(1, [("a", hours(12, 21))])) == [9h]
}

test "duties that change places have a new rest between them" {
  expect reported(plan(2), shifting(1, [("a", hours(55, 60))])) == [5h]
}

test "two current amendments add up" {
  first = amend(plan(14), shifting(1, [("a", hours(12, 22))]))
  expect reported(first, shifting(2, [("b", hours(33, 50))])) == [11h]
}

test "a rest that has grown is still reported if it's shorter than its plan" {
  first = amend(plan(14), shifting(1, [("a", hours(12, 25))]))
  expect reported(first, shifting(2, [("a", hours(12, 23))], supersedes: 1)) == [11h]
}

test "a superseding amendment shows the planned times as the old ones" {
  first = amend(plan(14), shifting(1, [("a", hours(12, 23))]))
  second = shifting(2, [("a", hours(12, 23))], supersedes: 1)
  expect short_rests(amend(first, second), second) == [
    ShortRest {
      last: Change { duty_id: "a", old_times: hours(12, 20), new_times: hours(12, 23) },
      next: Change { duty_id: "b", old_times: hours(34, 50), new_times: hours(34, 50) },
    },
  ]
}

test "putting a duty back can shrink a rest, and that warning outlasts another superseding" {
  first = amend(plan(10), shifting(1, [("b", hours(34, 50))]))
  withdrawal = shifting(2, [], supersedes: 1)
  expect reported(first, withdrawal) == [10h]

  withdrawn = amend(first, withdrawal)
  warnings = short_rests(withdrawn, withdrawal)
  again = shifting(3, [], supersedes: 2)
  expect short_rests(amend(withdrawn, again), again, warnings) == warnings
  expect warnings[0].next.old_times == hours(34, 50)
}

test "a duty that's shifted back to its planned times isn't called unchanged" {
  first = amend(plan(10), shifting(1, [("b", hours(34, 50))]))
  second = shifting(2, [("b", hours(30, 50))], supersedes: 1)
  expect short_rests(amend(first, second), second).map(found => found.next)
    == [Change { duty_id: "b", old_times: hours(34, 50), new_times: hours(30, 50) }]
}
