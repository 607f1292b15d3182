fn duty(id: Str, on_hour: Int, off_hour: Int) -> Duty {
  Duty.as_planned(id, "ann", Times {
    sign_on: Moment.epoch() + 1h * on_hour,
    sign_off: Moment.epoch() + 1h * off_hour,
  })
}

test "duties are put in order, with the rest before each" {
  diagram = Diagram.of("ann", [duty("c", 40, 48), duty("a", 14, 22), duty("b", 33, 40)])
  expect diagram.duties.map(duty => copy duty.id) == ["a", "b", "c"]
  expect diagram.rest_before(0) is none
  expect diagram.rest_before(1) == 11h and diagram.rest_before(2) == 0s
}

test "duties that overlap make no diagram" {
  other = each(duty("b", 21, 30), duty("b", 14, 22), duty("b", 15, 16))
  expect Diagram.of("ann", [duty("a", 14, 22), other]) fails Overlap { first: "a", second: "b" }
}

test "duties that are away are kept apart, in planned order, and may overlap the others" {
  away = [duty("c", 20, 30), duty("d", 10, 30), duty("b", 20, 25)].map(it => Duty {
    ..it,
    crew_id: none,
  })

  diagram = Diagram.of("ann", away + [duty("a", 14, 22)])
  expect diagram.duties.map(duty => copy duty.id) == ["a"]
  expect diagram.away.map(duty => copy duty.id) == ["d", "b", "c"]
}

expect Diagram.of("ann", []).duties.is_empty()
