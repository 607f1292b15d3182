// Compares the whole server with a slow model of the rules in NOTES.md, which shares no code with
// it. Every time is an hour from the start of 26 March 2027, and the clocks go forward at hour 49.
import json
import random
import sim
import server/scenarios { Reply, TestClient, becomes_true, checkpoint, set_peer }
import ./helpers { amend, signed_in, with_server }

with scenarios

const crew_ids: List<Text> = ["ann", "bo", "cy"]

data Hours { on: Int, off: Int }
data Planned { id: Text, crew_id: Text, hours: Hours, shifted_by: Int? = none }
data Listed { crew_id: Text? = none, hours: Hours? = none, is_canceled: Bool = false }

// `was` is none if the duty is shown as new.
data Shown { id: Text, was: Hours?, now: Hours }
data Warning { crew_id: Text, last: Shown, next: Shown }

// `restored` has the crew whose email has had nothing to say at some time since it was queued, and
// `dropped` those who were removed while it was waiting.
data Loaded {
  shifts: Map<Text, Listed>,
  is_current: Bool = true,
  warnings: List<Warning> = [],
  restored: Set<Text> = Set(),
  dropped: Set<Text> = Set(),
}

// The amendments are by their ids, in which a refused one leaves a gap.
data Model {
  duties: List<Planned> = [],
  amendments: Map<Int, Loaded> = Map(),
  last_id: Int = 0,
  removed: Set<Text> = Set(),
}

fn Model.duty(self, id: Str) -> Planned {
  @duties.first_where(duty => duty.id == id) else panic("it's a duty")
}

fn Model.hours_of(self, id: Str) -> Hours {
  duty = @duty(id)
  by = duty.shifted_by else return duty.hours
  @amendments[by].shifts[id].hours else duty.hours
}

fn Model.worker_of(self, id: Str) -> Text? {
  duty = @duty(id)
  by = duty.shifted_by else return duty.crew_id
  listed = @amendments[by].shifts[id]
  if listed.is_canceled { none } else { listed.crew_id else duty.crew_id }
}

fn Model.works(self, crew_id: Str, id: Str) -> Bool { @worker_of(id) is some(it) and it == crew_id }

fn Model.diagram(self, crew_id: Str) -> List<Planned> {
  @duties.filter(duty => @works(crew_id, duty.id)).sorted_by(duty => @hours_of(duty.id).on)
}

fn overlap(x: Hours, y: Hours) -> Bool { x.on < y.off and y.on < x.off }

fn Model.has_overlap(self) -> Bool {
  crew_ids.any(crew_id => {
    duties = @diagram(crew_id)
    duties.any(a => duties.any(b => a.id != b.id and overlap(@hours_of(a.id), @hours_of(b.id))))
  })
}

// A duty's planned hours, unless it's planned for someone else.
fn Planned.hours_for(self, crew_id: Str) -> Hours? {
  if @crew_id == crew_id { @hours } else { none }
}

// Returns none if it's refused.
fn Model.amended(self, shifts: Map<Text, Listed>, supersedes: Int?) -> Model? {
  id = @last_id
  var after = copy self, earlier = List<Warning>()
  after.amendments[id] = Loaded { shifts }
  if supersedes is some(replaced) {
    if not @amendments[replaced].is_current { return none }
    after.amendments[replaced].is_current = false
    earlier = @amendments[replaced].warnings
  }

  for edit duty in after.duties {
    if duty.shifted_by == supersedes { duty.shifted_by = none }
    if shifts.get(duty.id) is some(listed) {
      if duty.shifted_by is not none { return none }
      has_moved = @hours_of(duty.id) != duty.hours
      if has_moved and listed.crew_id is not none and listed.hours is none { return none }
      duty.shifted_by = id
    }
  }

  if after.has_overlap() { return none }
  warnings = crew_ids.flat_map(crew_id => {
    @warnings(after, crew_id, shifts, earlier.filter(warning => warning.crew_id == crew_id))
  })

  after.amendments[id].warnings = warnings
  after
}

fn Model.warnings(
  self,
  after: Model,
  crew_id: Str,
  shifts: Map<Text, Listed>,
  earlier: [Warning],
) -> List<Warning> {
  duties = after.diagram(crew_id)
  previous = duties.map(duty => @hours_of(duty.id))
  unshifted = duties.map(duty => if shifts.has(duty.id) { duty.hours } else { @hours_of(duty.id) })
  told = earlier.flat_map(warning => [copy warning.last, copy warning.next])

  is_new = duties.map(
    duty => (shifts.has(duty.id) and duty.crew_id != crew_id) or not @works(crew_id, duty.id)
  )

  var shown = List<Shown>()
  for at, duty in duties {
    now = after.hours_of(duty.id)
    given: Hours? = if told.first_where(it => it.id == duty.id) is some(it) { it.was } else { now }
    was: List<Hours?> = [unshifted[at], previous[at], given]
    if is_new[at] or (given is none and now == previous[at]) {
      shown.push(Shown { id: duty.id, was: none, now })
    } else {
      shown.push(Shown {
        id: duty.id,
        was: was.first_where(hours => hours != now) else some(now),
        now,
      })
    }
  }

  var warnings = List<Warning>()
  for at in 1..shown.size {
    (last, next) = (shown[at - 1], shown[at])
    length = next.now.on - last.now.off
    is_news = is_new[at - 1]
      or is_new[at]
      or [previous, unshifted].any(was => not (0 <= was[at].on - was[at - 1].off <= length))
    is_repeat = earlier.any(warning => warning.last.id == last.id or warning.next.id == next.id)
    if length < 12 and (is_news or is_repeat) { warnings.push(Warning { crew_id, last, next }) }
  }

  warnings
}

// The rests that an amendment's email to a crew member would list now.
fn Model.email(self, id: Int, crew_id: Str) -> List<Warning> {
  noticed = @amendments[id].warnings.filter(warning => warning.crew_id == crew_id)
  told = noticed.flat_map(warning => [copy warning.last, copy warning.next])
  shown = @diagram(crew_id).map(duty => Shown {
    id: duty.id,
    was: if told.first_where(it => it.id == duty.id) is some(it) and it.was != @hours_of(duty.id) {
      it.was
    } else {
      duty.hours_for(crew_id)
    },
    now: @hours_of(duty.id),
  })

  var rests = List<Warning>()
  for at in 1..shown.size {
    (last, next) = (shown[at - 1], shown[at])
    is_covered = noticed.any(warning => warning.last.id == last.id or warning.next.id == next.id)
    if is_covered and next.now.on - last.now.off < 12 {
      rests.push(Warning { crew_id, last, next })
    }
  }

  rests
}

fn Model.note_restored(edit self) {
  for id in @amendments.keys() {
    for crew_id in @amendments[id].warnings.map(warning => copy warning.crew_id) {
      if @amendments[id].is_current and @email(id, crew_id).is_empty() {
        _ = @amendments[id].restored.add(crew_id)
      }
    }
  }
}

fn clock(hour: Int) -> Text {
  local = if hour < 49 { hour } else { hour + 1 }
  "2027-03-{26 + local / 24}T{(local % 24).zero_pad(2)}:00"
}

fn in_words(hours: Hours) -> Text {
  [hours.on, hours.off]
    .map(hour => {
      (local, zone) = if hour < 49 { (hour, "GMT") } else { (hour + 1, "BST") }
      day = ["Fri", "Sat", "Sun", "Mon"][local / 24]
      "{day} {26 + local / 24} Mar 2027 {(local % 24).zero_pad(2)}:00 {zone}"
    })
    .join(" to ")
}

fn expect_email(email: Reply, rests: [Warning]) {
  var expected = List<Text>()
  for Warning { last, next, .. } in rests {
    expected.push("You have {next.now.on - last.now.off}h 00m of rest between these duties:")
    for duty in [last, next] {
      expected.push("  Duty {duty.id}")
      match duty.was {
        none => expected.push("    New to your diagram: {in_words(duty.now)}")
        some(was) if was == duty.now => expected.push("    Unchanged: {in_words(duty.now)}")
        some(was) => {
          expected.push("    Old times: {in_words(was)}")
          expected.push("    New times: {in_words(duty.now)}")
        }
      }
    }
  }

  listed = email.body.lines().filter(line => line.starts_with("You have") or line.starts_with("  "))
  expect not rests.is_empty() and listed.join("\n") == expected.join("\n")
}

// This field of each of an amendment's notices.
fn by_crew(report: Reply, field: Str) -> Map<Text, Text> {
  var values = Map<Text, Text>()
  for at in 0..report.int_at("notices.size") {
    values[report.text_at("notices.{at}.crew_id")] = report.text_at("notices.{at}.{field}")
  }

  values
}

// Call this once the emails have gone, if none could go until the last change.
fn Model.expect_emails(self, planner: TestClient, since: scenarios.Checkpoint) {
  for id, loaded in @amendments {
    // Each notice still has its rests as they were found.
    report = planner.get("/amendments/{id}")
    expect_notices(report, loaded.warnings.sorted_by(warning => copy warning.crew_id))

    statuses = by_crew(report, "status")
    for crew_id, status in statuses {
      if loaded.dropped.has(crew_id) {
        expect status == "not_needed"
      } else if status == "not_needed" {
        // That takes a try at a time when there's nothing to say, and tries come when they will.
        expect loaded.restored.has(crew_id)
      } else {
        expect status == if loaded.is_current { "sent" } else { "superseded" }
      }
    }

    for crew_id in crew_ids {
      emails = since.outgoing_calls("MAIL {crew_id}@example.com")
        .filter(email => email.contains("Amendment {id} ("))
      expect emails.size == Int(statuses.get(crew_id) is some("sent"))
      for email in emails {
        expect_email(scenarios.last_as_reply([email]), @email(id, crew_id))
      }
    }
  }
}

fn expect_hours(reply: Reply, path: Str, hours: Hours) {
  for (field, hour) in [("sign_on", hours.on), ("sign_off", hours.off)] {
    expect reply.text_at("{path}.{field}") == "{clock(hour)}+0{Int(hour >= 49)}:00"
  }
}

fn expect_notices(reply: Reply, warnings: [Warning]) {
  notices = warnings.group_by(warning => copy warning.crew_id).values()
  expect reply.int_at("notices.size") == notices.size
  for index, rests in notices {
    expect reply.text_at("notices.{index}.crew_id") == rests[0].crew_id
    expect reply.int_at("notices.{index}.rests.size") == rests.size
    for at, warning in rests {
      path = "notices.{index}.rests.{at}"
      expect reply.int_at("{path}.minutes") == 60 * (warning.next.now.on - warning.last.now.off)
      for (side, duty) in [("last", warning.last), ("next", warning.next)] {
        expect reply.text_at("{path}.{side}.duty") == duty.id
        expect_hours(reply, "{path}.{side}.new_times", duty.now)
        if duty.was is some(was) {
          expect_hours(reply, "{path}.{side}.old_times", was)
        } else {
          expect reply.json_at("{path}.{side}.old_times") == "null"
        }
      }
    }
  }
}

fn Model.expect_diagrams(self, planner: TestClient) {
  for crew_id in crew_ids {
    (reply, duties) = (planner.get("/crew/{crew_id}"), @diagram(crew_id))
    expect reply.status() == if @removed.has(crew_id) { 404 } else { 200 }
    if @removed.has(crew_id) { continue }
    expect reply.int_at("duties.size") == duties.size
    for at, duty in duties {
      expect reply.text_at("duties.{at}.id") == duty.id
      expect reply.json_at("duties.{at}.amendment_id")
        == (duty.shifted_by.map(id => "{id}") else "null")
      expect_hours(reply, "duties.{at}", @hours_of(duty.id))
    }

    away = @duties.filter(duty => duty.crew_id == crew_id and not @works(crew_id, duty.id))
    expect reply.int_at("away.size") == away.size
    for at, duty in away.sorted_by(duty => (duty.hours.on, copy duty.id)) {
      expect reply.text_at("away.{at}.id") == duty.id
      expect reply.int_at("away.{at}.amendment_id") == duty.shifted_by
      expect reply.json_at("away.{at}.crew_id")
        == (@worker_of(duty.id).map(id => json.quote(id)) else "null")
    }

    @expect_amendments_hold(reply)
  }
}

fn Model.expect_cover(self, planner: TestClient, id: Str) {
  hours = @hours_of(id)
  var expected = List<Text>()
  for crew_id in crew_ids {
    if @removed.has(crew_id) { continue }
    others = @diagram(crew_id).map(duty => @hours_of(duty.id))
    if @works(crew_id, id) or others.any(other => overlap(other, hours)) { continue }
    before = others.map(other => hours.on - other.off).filter(rest => rest >= 0).min()
    after = others.map(other => other.on - hours.off).filter(rest => rest >= 0).min()
    if [before, after].any(rest => rest is some(length) and length < 12) { continue }
    minutes = [before, after].map(rest => rest.map(length => "{60 * length}") else "null")
    expected.push(
      "\{\"id\":\"{crew_id}\",\"name\":\"Driver {crew_id}\",\"minutes_before\":{minutes[0]},\"minutes_after\":{minutes[1]}}"
    )
  }

  expect planner.get("/duties/{id}/cover").json_at("items") == "[{expected.join(",")}]"
}

// No diagram contradicts a current amendment. This goes by what the planners loaded, and not by the
// model's rules.
fn Model.expect_amendments_hold(self, diagram: Reply) {
  for at in 0..diagram.int_at("duties.size") {
    duty = @duty(diagram.text_at("duties.{at}.id"))
    for id, loaded in @amendments {
      if loaded.is_current and loaded.shifts.get(duty.id) is some(listed) {
        expect diagram.json_at("duties.{at}.amendment_id") == "{id}"
        expect not listed.is_canceled
          and diagram.text_at("id") == (listed.crew_id else duty.crew_id)
        expect_hours(diagram, "duties.{at}", listed.hours else duty.hours)
      }
    }
  }
}

// The rests that count between these added duties and shifted ones, each with its amendment's id.
fn Model.rests_beside(self, crew_id: Str, added: [Text]) -> List<(Int, Warning)> {
  duties = @diagram(crew_id)
  shown =
    duties.map(duty => Shown { id: duty.id, was: duty.hours_for(crew_id), now: @hours_of(duty.id) })
  var rests = List<(Int, Warning)>()
  for at in 1..shown.size {
    (last, next) = (shown[at - 1], shown[at])
    length = next.now.on - last.now.off
    (first, second) = (duties[at - 1].hours, duties[at].hours)
    would_swap = second.off <= first.on
    is_handed = duties[at - 1].crew_id != crew_id or duties[at].crew_id != crew_id
    counts = length < 12
      and (is_handed or length < second.on - first.off or overlap(first, second) or would_swap)
    for (new, other) in [(at - 1, at), (at, at - 1)] {
      if counts and added.has(duties[new].id) and duties[other].shifted_by is some(id) {
        rests.push((id, Warning { crew_id, last, next }))
      }
    }
  }

  rests
}

fn Loaded.gain(edit self, found: Warning) {
  told = @warnings
    .filter(warning => warning.crew_id == found.crew_id)
    .flat_map(warning => [copy warning.last, copy warning.next])
  var warning = copy found
  if told.first_where(it => it.id == found.last.id) is some(it) { warning.last.was = it.was }
  if told.first_where(it => it.id == found.next.id) is some(it) { warning.next.was = it.was }
  @warnings.push_unique(warning)
  _ = @restored.swap_remove(found.crew_id)
}

// The duties are all one crew member's.
fn Model.add(edit self, planner: TestClient, duties: [Planned]) {
  (crew_id, ids) = (duties[0].crew_id, duties.map(duty => copy duty.id))
  texts = duties.map(duty => (copy duty.id, clock(duty.hours.on), clock(duty.hours.off)))
  reply = helpers.add_duties(planner, crew_id, texts.map(it => (it.0[..], it.1[..], it.2[..])))
  if @removed.has(crew_id) {
    expect reply.status() == 404
    return
  }

  @duties.extend(duties)
  is_amended =
    @amendments.any((_, loaded) => loaded.is_current and ids.any(id => loaded.shifts.has(id)))
  if @has_overlap() or is_amended {
    expect reply.status() == 409
    @duties.retain(duty => not ids.has(duty.id))
    return
  }

  rests = @rests_beside(crew_id, ids)
  expect reply.status() == if rests.is_empty() { 204 } else { 200 }
  if rests.is_empty() { return }
  expect reply.int_at("short_rests.size") == rests.size
  for at, (id, warning) in rests {
    // The relay is down, so no email can have gone.
    @amendments[id].gain(warning)
    notice_id = by_crew(planner.get("/amendments/{id}"), "id")[crew_id]
    minutes = 60 * (warning.next.now.on - warning.last.now.off)
    expect reply.json_at("short_rests.{at}")
      == "\{\"minutes\":{minutes},\"amendment_id\":{id},\"notice_id\":{notice_id}}"
  }
}

fn Model.remove(edit self, planner: TestClient, id: Str) {
  expect planner.delete("/duties/{id}").status() == 204
  @duties.retain(duty => duty.id != id)
  @note_restored()
}

fn Model.remove_member(edit self, planner: TestClient, crew_id: Str) {
  status = planner.delete("/crew/{crew_id}").status()
  is_shared = @duties.any(duty => {
    worker = @worker_of(duty.id) else return false
    (worker == crew_id) != (duty.crew_id == crew_id)
  })

  expect status == if @removed.has(crew_id) { 404 } else if is_shared { 409 } else { 204 }
  if status != 204 { return }
  _ = @removed.add(crew_id)
  @duties.retain(duty => duty.crew_id != crew_id)
  for id in @amendments.keys() {
    edit loaded = @amendments[id]
    if loaded.is_current and loaded.warnings.any(warning => warning.crew_id == crew_id) {
      _ = loaded.dropped.add(crew_id)
    }
  }
}

fn Model.save_member(edit self, planner: TestClient, crew_id: Str) {
  expect helpers.save_crew(planner, crew_id, "{crew_id}@example.com").status() == 204
  _ = @removed.swap_remove(crew_id)
}

// Adds it again as it was planned, for either crew member.
fn Model.remove_and_add_again(edit self, planner: TestClient, edit rng: random.Rng) {
  duty = copy (rng.choice(@duties) else return)
  @remove(planner, duty.id)
  @add(planner, [Planned { id: duty.id, crew_id: crew_ids[rng.below(2)], hours: duty.hours }])
}

// Removes a duty that a notice names, and adds it again within an hour of where it was.
fn Model.correct(edit self, planner: TestClient, edit rng: random.Rng) {
  warnings = @amendments.values().flat_map(loaded => copy loaded.warnings)
  named = @duties.filter(duty => {
    duty.shifted_by is none and warnings.any(it => it.last.id == duty.id or it.next.id == duty.id)
  })

  duty = copy (rng.choice(named) else return)
  @remove(planner, duty.id)

  // It stays among the hours that others are planned for, so that any shift is within the four
  // days.
  by = (rng.below(3) - 1).clamp(22 - duty.hours.on, 69 - duty.hours.off)
  @add(planner, [
    Planned { ..duty, hours: Hours { on: duty.hours.on + by, off: duty.hours.off + by } },
  ])
}

fn Model.amend(edit self, planner: TestClient, shifts: Map<Text, Listed>, supersedes: Int?) {
  entries = shifts.map((id, listed) => {
    var entry = json.object().put("duty", id)
    if listed.crew_id is some(crew_id) { entry = entry.put("crew", crew_id) }
    if listed.hours is some(hours) {
      entry = entry.put("sign_on", clock(hours.on)).put("sign_off", clock(hours.off))
    }

    if listed.is_canceled { entry = entry.put("canceled", true) }
    entry.finish()
  })

  reply = helpers.load(planner, "[{entries.join(",")}]", supersedes)
  if shifts.any((_, listed) => listed.crew_id is some(crew_id) and @removed.has(crew_id)) {
    expect reply.status() == 400
    return
  }

  @last_id += 1
  after = @amended(shifts, supersedes)
  expect reply.status() == if after is none { 409 } else { 201 }
  self = after else return
  expect reply.int_at("id") == @last_id
  expect_notices(reply, @amendments[@last_id].warnings)
  @note_restored()
}

fn Model.take_random_step(
  edit self,
  planner: TestClient,
  edit rng: random.Rng,
  sends_duties_away: Bool,
) {
  if rng.below(5) == 0 {
    id = "d{rng.below(12)}"
    if @duties.any(duty => duty.id == id) {
      @remove(planner, id)
    } else {
      // Sometimes another duty is added in the same request.
      var ids: List<Text> = [id]
      other = "d{rng.below(12)}"
      if not @duties.any(duty => duty.id == other) { ids.push_unique(other) }
      crew_id = crew_ids[rng.below(if sends_duties_away { 3 } else { 2 })]
      @add(planner, ids.map(new => {
        on = 22 + rng.below(46)
        Planned { id: new, crew_id, hours: Hours { on, off: on + 2 } }
      }))
    }

    return
  }

  // Most supersede one of the latest amendments, so that chains form.
  supersedes = if rng.below(3) == 0 { none } else { rng.choice(@amendments.keys().last_items(3)) }
  var shifts = Map<Text, Listed>()
  for _ in 0..rng.below(3) {
    duty = rng.choice(@duties) else break
    by = [-22, -4, -2, 0, 2, 4, 22][rng.below(7)]
    hours = Hours { on: duty.hours.on + by, off: duty.hours.off + by }
    shifts[duty.id] = match if sends_duties_away { rng.below(5) } else { 0 } {
      0 | 1 => Listed { hours }
      2 => Listed { is_canceled: true }
      3 => Listed { crew_id: crew_ids[rng.below(3)] }
      else => Listed { crew_id: crew_ids[rng.below(3)], hours }
    }
  }

  if supersedes is not none or not shifts.is_empty() { @amend(planner, shifts, supersedes) }
}

// A duty is sent away by handing it over or canceling it. Crew who are removed also come back.
fn compare_with_model(seed: sim.Seed, sends_duties_away: Bool, removes_crew: Bool = false) {
  with_server(() => {
    planner = signed_in("admin")
    since = checkpoint()
    set_peer("smtp", :down)
    var model = Model {}, rng = random.new(seed)
    for crew_id in crew_ids { model.save_member(planner, crew_id) }

    // Cy begins with no duties. The others' second rest is planned short.
    for crew_id in crew_ids[..2] {
      for on in [22, 42, 60] {
        id = "d{model.duties.size}"
        model.add(planner, [Planned { id, crew_id, hours: Hours { on, off: on + 8 } }])
      }
    }

    for _ in 0..25 {
      model.take_random_step(planner, edit rng, sends_duties_away)
      if rng.below(12) == 0 { model.remove_and_add_again(planner, edit rng) }
      if rng.below(4) == 0 { model.correct(planner, edit rng) }
      if removes_crew {
        if rng.below(5) == 0 { model.remove_member(planner, crew_ids[rng.below(3)]) }
        if rng.below(2) == 0 { model.save_member(planner, crew_ids[rng.below(3)]) }
      }

      model.expect_diagrams(planner)
      if rng.choice(model.duties) is some(duty) { model.expect_cover(planner, duty.id) }
    }

    // Only now can any email go, so each has to give the diagram as it has ended up.
    set_peer("smtp", :ok)
    expect becomes_true(
      15m,
      () => ["queued", "sending"].all(
        status => planner.get("/notices?status={status}").int_at("items.size") == 0
      ),
    )

    model.expect_emails(planner, since)
  })
}

test "diagrams, notices and emails agree with a plain model" (seed: sim.Seed) {
  set_time_limit(5m)
  compare_with_model(seed, sends_duties_away: false)
}

test "they agree with the model when duties are handed over and canceled too" (seed: sim.Seed) {
  set_time_limit(5m)
  compare_with_model(seed, sends_duties_away: true)
}

test "they agree with the model when crew are removed and come back too" (seed: sim.Seed) {
  set_time_limit(5m)
  compare_with_model(seed, sends_duties_away: true, removes_crew: true)
}
