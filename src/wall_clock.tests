import time
import tzdata
import ./diagram { Times }

fn zone_named(name: Str) -> Zone { tzdata.load(name) else panic("the zone is built in") }

fn london() -> Zone { zone_named("Europe/London") }

fn rest_between(sign_off: Str, sign_on: Str, local: Zone = london()) -> Duration {
  (off, on) = (read(local, sign_off), read(local, sign_on))
  diagram.rest(Times { sign_on: off - 8h, sign_off: off }, Times { sign_on: on, sign_off: on + 8h })
}

test "rest runs across midnight, the new year and a leap day" {
  expect rest_between("2027-03-02T22:00", "2027-03-03T10:00") == 12h
  expect rest_between("2027-12-31T23:59", "2028-01-01T00:01") == 2m
  expect rest_between("2028-02-28T22:00", "2028-03-01T06:00") == 32h
}

test "rest has its true length when the clocks change" {
  expect rest_between("2027-03-27T22:00", "2027-03-28T10:00") == 11h
  expect rest_between("2027-10-30T22:00", "2027-10-31T09:00") == 12h
  expect rest_between("2027-10-31T01:45+01:00", "2027-10-31T01:15+00:00") == 30m

  half_hour_change = zone_named("Australia/Lord_Howe")
  expect rest_between("2027-10-02T22:00", "2027-10-03T10:00", half_hour_change) == 11h + 30m
}

expect read(london(), "2027-03-28T01:30") fails :skipped
expect read(london(), "2027-10-31T01:30") fails :ambiguous
expect read(london(), "2027-03-02T24:00") == read(london(), "2027-03-03T00:00:00Z")

test "a time has to be a real one, to the minute" {
  text = each(
    "",
    "22:00",
    "2027-03-02",
    "2027-02-30T10:00",
    "2027-03-02T10:00:30",
    "9999-12-31T23:59-23:00",
  )
  expect read(london(), text) fails :malformed
}

test "a time that a reply couldn't show is refused" {
  text = each("0001-01-01T00:00+14:00", "1800-01-01T00:00Z", "9998-12-31T22:00-12:00")
  expect read(london(), text) fails :malformed
}

test "every quarter of an hour around a change of clocks reads back as it's written" {
  midnight = read(london(), each("2027-03-28T00:00", "2027-10-31T00:00"))
  moment = midnight + 15m * each(0..16)
  expect read(london(), write(london(), moment)) == moment
}

// The law: summer time runs from 01:00 GMT on March's last Sunday to 01:00 GMT on October's.
test "every hour of a year is read and written as the law on British clocks says" {
  year = each(2027, 2028, 2038, 2100)
  local = london()
  at_one = [3, 10].map(
    month => time.parse("{year}-{month.zero_pad(2)}-31T01:00:00Z") else panic("it's a time")
  )

  // 1 January 1970 was a Thursday.
  changes = at_one.map(moment => moment - 24h * ((moment.seconds() / 86_400 + 4) % 7))
  new_year = time.parse("{year}-01-01T00:30:00Z") else panic("it's a time")
  for hour in 0..365 * 24 {
    moment = new_year + 1h * hour
    offset = if changes[0] <= moment < changes[1] { 1 } else { 0 }
    clock = time.format(moment + 1h * offset).first_bytes(16)
    expect write(local, moment) == "{clock}+0{offset}:00"
    expect read(local, "{clock}+0{offset}:00") == moment
    if changes[1] - 1h <= moment < changes[1] + 1h {
      expect read(local, clock) fails :ambiguous
    } else {
      expect read(local, clock) == moment
    }
  }
}
