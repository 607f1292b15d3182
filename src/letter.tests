import tzdata
import ./wall_clock

fn london() -> Zone {
  tzdata.load("Europe/London") else panic("the zone is built in")
}

fn in_march(on: Str, off: Str) -> Times {
  Times {
    sign_on: wall_clock.read(london(), "2027-03-{on}"),
    sign_off: wall_clock.read(london(), "2027-03-{off}"),
  }
}

test "a letter gives the old and new times, on the clocks of their day" {
  sunday = in_march("28T10:00", "28T18:00")
  found = ShortRest {
    last: Change {
      duty_id: "LE101",
      old_times: in_march("27T12:00", "27T20:00"),
      new_times: in_march("27T16:00", "28T00:55"),
    },
    next: Change { duty_id: "LE102", old_times: sunday, new_times: sunday },
  }

  letter = Letter {
    name: "Ann Lee",
    amendment_id: 7,
    title: "Works at Crewe",
    read_at: wall_clock.read(london(), "2027-03-01T09:00"),
    minimum_rest: 12h,
    rests: [found],
  }

  expect letter.subject() == "Your rest is below the minimum: amendment 7, Works at Crewe"
  expect letter.body(london()) == """
    Dear Ann Lee,

    Amendment 7 (Works at Crewe) leaves you less than the minimum rest of 12h 00m.

    You have 8h 05m of rest between these duties:
      Duty LE101
        Old times: Sat 27 Mar 2027 12:00 GMT to Sat 27 Mar 2027 20:00 GMT
        New times: Sat 27 Mar 2027 16:00 GMT to Sun 28 Mar 2027 00:55 GMT
      Duty LE102
        Unchanged: Sun 28 Mar 2027 10:00 BST to Sun 28 Mar 2027 18:00 BST

    Rest is the time that really passes, so it allows for any change of clocks.
    These were your times at Mon 1 Mar 2027 09:00 GMT, when this email was written.
    Please contact your crew planner.

    """
}
