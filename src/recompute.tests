import ./diagram { Overlap }
import ./samples { hours, plan, shifting }

test "an amendment can't overlap duties, or take one from another amendment" {
  expect amend(plan(14), shifting(1, [("a", hours(12, 35))])) fails Overlap { .. }

  first = amend(plan(14), shifting(1, [("a", hours(12, 21))]))
  expect amend(first, shifting(2, [("a", hours(12, 22))])) fails AlreadyAmended {
    duty_id: "a",
    amendment_id: 1,
  }
}
