import server/scenarios
import ./helpers { load, with_server, worked }
import ./roster { all_diagrams, colleagues, planner_with_roster }

with scenarios

test "an amendment shows each form of entry back as it was loaded" {
  with_server(() => {
    planner = planner_with_roster(colleagues)
    entries = [
      `{"duty":"A1","sign_on":"2027-06-01T07:00+01:00","sign_off":"2027-06-01T15:00+01:00"}`,
      `{"duty":"A2","canceled":true}`,
      `{"duty":"B1","crew":"ed"}`,
      `{"duty":"C1","crew":"cy"}`,
      `{"duty":"D2","crew":"ed","sign_on":"2027-06-02T10:00+01:00","sign_off":"2027-06-02T18:00+01:00"}`,
    ]

    shifts = "[{entries.join(",")}]"
    expect load(planner, shifts).json_at("shifts") == shifts
    _ = planner.delete("/duties/A2")
    expect planner.get("/amendments/1").json_at("shifts") == shifts
  })
}

test "a null is the same as a field that's left out" {
  with_server(() => {
    planner = planner_with_roster()
    entries = [
      `{"duty":"A2","crew":"ed","sign_on":null,"sign_off":null,"canceled":null}`,
      `{"duty":"A1","canceled":true,"crew":null}`,
    ]

    loaded = load(planner, "[{entries.join(",")}]")
    expect loaded.status() == 201 and loaded.int_at("notices.size") == 0
    expect loaded.json_at("shifts") == `[{"duty":"A1","canceled":true},{"duty":"A2","crew":"ed"}]`
    expect worked(planner, "ed") == ["A2"]
    expect planner.get("/crew/ed").text_at("duties.0.sign_on") == "2027-06-02T08:00+01:00"

    refused = load(planner, `[{"duty":"A2","crew":null}]`, supersedes: 1)
    expect refused.status() == 400 and refused.text_at("error") == "shifts[0].sign_on: is needed"
  })
}

test "any other entry gets 400, naming the field, and loads nothing" {
  with_server(() => {
    planner = planner_with_roster(colleagues)
    before = all_diagrams(planner)
    cases = [
      (`{"duty":"A2"}`, "sign_on"),
      (`{"duty":"A2","sign_on":"2027-06-02T09:00"}`, "sign_off"),
      (`{"duty":"A2","crew":"nobody"}`, "crew"),
      (`{"duty":"A2","crew":"ed","sign_on":"2027-06-02T09:00"}`, "sign_off"),
      (`{"duty":"A2","crew":"ed","sign_off":"2027-06-02T17:00"}`, "sign_on"),
      (`{"duty":"A2","canceled":true,"crew":"ed"}`, "crew"),
      (`{"duty":"A2","canceled":false}`, "canceled"),
      (`{"duty":"A2","canceled":true,"sign_off":"2027-06-02T17:00"}`, "sign_off"),
      (
        `{"duty":"A2","canceled":true,"sign_on":"2027-06-02T09:00","sign_off":"2027-06-02T17:00"}`,
        "sign_on",
      ),
    ]

    for (entry, field) in cases {
      reply = load(planner, "[\{\"duty\":\"B1\",\"canceled\":true},{entry}]")
      expect reply.status() == 400 and reply.contains("shifts[1].{field}")
    }

    expect load(planner, `[{"duty":"A2"}]`).text_at("error") == "shifts[0].sign_on: is needed"
    expect all_diagrams(planner) == before
    expect planner.get("/amendments").int_at("items.size") == 0
  })
}
