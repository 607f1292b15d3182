// The crew and duties that scenes begin with.
import server/scenarios { Reply, TestClient }
import ./helpers { Timed, add_duties, amend, save_crew, signed_in }

// ## Drivers who all work the same hours, in March 2027

// Adds a crew member with the duties ID-1 and ID-2, and 14 hours of rest between them.
pub fn add_driver(planner: TestClient, id: Str) {
  expect save_crew(planner, id, "{id}@example.com").status() == 204
  (first, second) = ("{id}-1", "{id}-2")
  expect add_duties(planner, id, [
    (first, "2027-03-02T12:00", "2027-03-02T20:00"),
    (second, "2027-03-03T10:00", "2027-03-03T18:00"),
  ]).status() == 204
}

// Has the first duty of a crew member from `add_driver` end at this time, and not at 20:00.
pub fn finish_at(planner: TestClient, id: Str, time: Str, supersedes: Int? = none) -> Reply {
  (duty, sign_off) = ("{id}-1", "2027-03-02T{time}")
  amend(planner, [(duty, "2027-03-02T12:00", sign_off)], supersedes)
}

// ## Ann and her colleagues, in June 2027

pub const crew_ids: List<Str> = ["ann", "bo", "cy", "di", "ed"]

pub const a1: Timed = ("A1", "2027-06-01T08:00", "2027-06-01T16:00")
pub const a2: Timed = ("A2", "2027-06-02T08:00", "2027-06-02T16:00")
pub const a5: Timed = ("A5", "2027-06-05T08:00", "2027-06-05T16:00")
pub const b1: Timed = ("B1", "2027-06-01T12:00", "2027-06-01T20:00")
pub const e3: Timed = ("E3", "2027-06-03T08:00", "2027-06-03T16:00")

// This shift leaves Ann 600 minutes of rest before A2.
pub const late_a1: Timed = ("A1", "2027-06-01T14:00", "2027-06-01T22:00")

// Taking A2 would leave Bo just enough rest and Cy too little, and it would overlap Di's duty.
pub const colleagues: List<(Str, Timed)> = [
  ("bo", b1),
  ("cy", ("C1", "2027-06-01T15:00", "2027-06-01T23:00")),
  ("di", ("D2", "2027-06-02T10:00", "2027-06-02T18:00")),
]

// Ann works A1 and A2, and Ed has no duties. `more` has any other duties, each with its crew
// member, who is saved too.
pub fn planner_with_roster(more: [(Str, Timed)] = []) -> TestClient {
  planner = signed_in("admin")
  var crew: List<Str> = ["ann", "ed"]
  for (id, _) in more { crew.push_unique(id) }
  for id in crew {
    expect save_crew(planner, id, "{id}@example.com").status() == 204
  }

  expect add_duties(planner, "ann", [a1, a2]).status() == 204
  for (id, duty) in more { expect add_duties(planner, id, [duty]).status() == 204 }
  planner
}

// The same, once `late_a1` has been loaded as amendment 1, which gives Ann notice 1.
pub fn planner_who_warned_ann(more: [(Str, Timed)] = []) -> TestClient {
  planner = planner_with_roster(more)
  expect amend(planner, [late_a1]).status() == 201
  planner
}

// Gives a crew member this many more duties, one each day from the start of 2030.
pub fn fill(planner: TestClient, id: Str, count: Size) {
  texts = List.filled_by(count, day => {
    on = Moment.from_seconds(1_893_499_200) + 24h * day
    ("{id}-{day}", "{on}", "{on + 1h}")
  })

  expect add_duties(planner, id, texts.map(it => (it.0[..], it.1[..], it.2[..]))).status() == 204
}

pub fn all_diagrams(planner: TestClient) -> List<Text> {
  crew_ids.map(id => planner.get("/crew/{id}").body)
}
