import tzdata
import ./diagram { Times }

fn zone_named(name: Str) -> Zone { tzdata.load(name) else panic("the zone is built in") }

fn london() -> Zone { zone_named("Europe/London") }

fn rest_between(sign_off: Str, sign_on: Str, local: Zone = london()) -> Duration {
  (off, on) = (read(local, sign_off), read(local, sign_on))
  diagram.rest(Times { sign_on: off - 8h, sign_off: off }, Times { sign_on: on, sign_off: on + 8h })
}

test "rest runs across midnight, the new year and a leap day" {
  expect rest_between("2027-03-02T22:00", "2027-03-03T10:00") == 12h
  expect rest_between("2027-12-31T23:59", "2028-01-01T00:01") == 2m
  expect rest_between("2028-02-28T22:00", "2028-03-01T06:00") == 32h
}

test "rest has its true length when the clocks change" {
  expect rest_between("2027-03-27T22:00", "2027-03-28T10:00") == 11h
  expect rest_between("2027-10-30T22:00", "2027-10-31T09:00") == 12h
  expect rest_between("2027-10-31T01:45+01:00", "2027-10-31T01:15+00:00") == 30m

  half_hour_change = zone_named("Australia/Lord_Howe")
  expect rest_between("2027-10-02T22:00", "2027-10-03T10:00", half_hour_change) == 11h + 30m
}

expect read(london(), "2027-03-28T01:30") fails :skipped
expect read(london(), "2027-10-31T01:30") fails :ambiguous
expect read(london(), "2027-03-02T24:00") == read(london(), "2027-03-03T00:00:00Z")

test "a time has to be a real one, to the minute" {
  text = each(
    "",
    "22:00",
    "2027-03-02",
    "2027-02-30T10:00",
    "2027-03-02T10:00:30",
    "9999-12-31T23:59-23:00",
  )
  expect read(london(), text) fails :malformed
}

test "every quarter of an hour around a change of clocks reads back as it's written" {
  midnight = read(london(), each("2027-03-28T00:00", "2027-10-31T00:00"))
  moment = midnight + 15m * each(0..16)
  expect read(london(), write(london(), moment)) == moment
}
