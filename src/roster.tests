// Crew in June 2027, for the scenes that hand duties over, cancel them and find cover.
import server/scenarios { TestClient }
import ./helpers { add_duties, save_crew, signed_in }

pub const crew_ids: List<Str> = ["ann", "bo", "cy", "di", "ed"]

// Ed has no duties.
pub fn planner_with_roster() -> TestClient {
  planner_with(crew_ids, [
    ("ann", ("A1", "2027-06-01T08:00", "2027-06-01T16:00")),
    ("ann", ("A2", "2027-06-02T08:00", "2027-06-02T16:00")),
    ("bo", ("B1", "2027-06-01T12:00", "2027-06-01T20:00")),
    ("cy", ("C1", "2027-06-01T15:00", "2027-06-01T23:00")),
    ("di", ("D2", "2027-06-02T10:00", "2027-06-02T18:00")),
  ])
}

// Ann works on 1, 2 and 5 June, Bo until 02:00 on the 1st, and Ed on the 3rd.
pub fn planner_with_small_roster() -> TestClient {
  planner_with(
    ["ann", "bo", "ed"],
    [
      ("ann", ("A1", "2027-06-01T08:00", "2027-06-01T16:00")),
      ("ann", ("A2", "2027-06-02T08:00", "2027-06-02T16:00")),
      ("ann", ("A5", "2027-06-05T08:00", "2027-06-05T16:00")),
      ("bo", ("B1", "2027-05-31T18:00", "2027-06-01T02:00")),
      ("ed", ("E3", "2027-06-03T08:00", "2027-06-03T16:00")),
    ],
  )
}

fn planner_with(crew: [Str], duties: [(Str, helpers.Timed)]) -> TestClient {
  planner = signed_in("admin")
  for id in crew { _ = save_crew(planner, id, "{id}@example.com") }
  for (id, duty) in duties { expect add_duties(planner, id, [duty]).status() == 204 }
  planner
}

// This shift leaves Ann 600 minutes of rest before A2.
pub const late_a1: helpers.Timed = ("A1", "2027-06-01T14:00", "2027-06-01T22:00")

// Gives a crew member this many more duties, one each day from the start of 2030.
pub fn fill(planner: TestClient, id: Str, count: Size) {
  texts = List.filled_by(count, day => {
    on = Moment.from_seconds(1_893_499_200) + 24h * day
    ("{id}-{day}", "{on}", "{on + 1h}")
  })

  expect add_duties(planner, id, texts.map(it => (it.0[..], it.1[..], it.2[..]))).status() == 204
}

pub fn all_diagrams(planner: TestClient) -> List<Text> {
  crew_ids.map(id => planner.get("/crew/{id}").body)
}
