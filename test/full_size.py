#!/usr/bin/env python3
"""Gives the built server the largest requests that its limits allow. `main` lists the scenes.

One diagram is full, and the others have a month's roster. To fill them all, and have an amendment
for each duty that `add_between_shifts` shifts, pass --full-diagrams, as slow/full_diagrams.sh does.
"""
import collections, concurrent.futures, datetime, sys, time

from harness import call, refused, taken, two_servers, wait_until

ALL_FULL = "--full-diagrams" in sys.argv
CREW = 2000
FULL_DIAGRAM = 2000
MONTH = 31
FIRST_DAYS = [(member, 0) for member in range(CREW)]


def duty_id(member, day):
    return f"{member}-{day}".rjust(40, "x")


def times(day, sign_off="16:00"):
    date = datetime.date(2027, 3, 1) + datetime.timedelta(days=day)
    return {"sign_on": f"{date}T08:00", "sign_off": f"{date}T{sign_off}"}


def days_of(member):
    return FULL_DIAGRAM if member == 0 or ALL_FULL else MONTH


def add_member(token, member):
    details = {"name": f"Driver {member}", "email": f"{member}@example.com"}
    call("PUT", f"/crew/{member}", details, token)
    duties = [{"id": duty_id(member, day), **times(day)} for day in range(days_of(member))]
    call("POST", f"/crew/{member}/duties", {"duties": duties}, token)


def amend(token, duties, sign_off, supersedes=None, **options):
    shifts = [{"duty": duty_id(member, day), **times(day, sign_off)} for member, day in duties]
    return load(token, shifts, supersedes, **options)


def load(token, shifts, supersedes=None, **options):
    body = {"title": "Works at Crewe", "shifts": shifts, "supersedes": supersedes}
    began = time.monotonic()
    report = call("POST", "/amendments", body, token, **options)
    print(f"{len(shifts)} shifts took {time.monotonic() - began:.1f} s", flush=True)
    return report


def await_emails(token):
    def none_are(status):
        return not call("GET", f"/notices?status={status}&limit=1", token=token)["items"]

    began = time.monotonic()
    wait_until(lambda: none_are("queued") and none_are("sending"), 240)
    print(f"the emails took {time.monotonic() - began:.1f} s", flush=True)


def addresses(amendment):
    """Those that have had this amendment's email."""
    return {address for about, address in taken if about == amendment["id"]}


def add_crew(token):
    with concurrent.futures.ThreadPoolExecutor(4) as pool:
        list(pool.map(lambda member: add_member(token, member), range(CREW)))


def exceed_limits(token):
    """One more than each limit is refused."""
    extra = {"duties": [{"id": "extra", **times(FULL_DIAGRAM)}]}
    assert call("POST", "/crew/0/duties", extra, token, expect=[409])["code"] == "diagram_full"
    amend(token, FIRST_DAYS + [(0, 1)], "22:00", expect=[400])


def supersede_while_sending(token):
    """Loads the largest amendment, and supersedes it while its emails are going out. Returns the id
    of the one that's then current."""
    first = amend(token, FIRST_DAYS, "22:00")
    wait_until(lambda: len(taken) >= 20, 60)
    second = amend(token, FIRST_DAYS, "23:00", supersedes=first["id"], copy=1)
    at_supersede = call("GET", f"/amendments/{first['id']}", token=token)["notices"]
    await_emails(token)

    cleared = [notice for notice in at_supersede if notice["status"] != "superseded"]
    print(f"{len(cleared)} of the first amendment's emails went before it was superseded")
    assert len(at_supersede) == CREW and len(cleared) < CREW
    assert all(notice["status"] in ("sending", "sent") for notice in cleared)
    assert addresses(first) == {f"{notice['crew_id']}@example.com" for notice in cleared}
    assert len(addresses(second)) == CREW
    return second["id"]


def send_longest_email(token, supersedes):
    """Makes every rest in a full diagram short, and returns that amendment's id."""
    whole_diagram = [(0, day) for day in range(FULL_DIAGRAM)]
    loaded = amend(token, whole_diagram, "23:30", supersedes)
    assert [len(notice["rests"]) for notice in loaded["notices"]] == [FULL_DIAGRAM - 1]
    assert len(call("GET", "/crew/0", token=token)["duties"]) == FULL_DIAGRAM
    await_emails(token)
    assert addresses(loaded) == {"0@example.com"}
    return loaded["id"]


def add_between_shifts(token):
    """Shifts every other day of a diagram, and then adds the days between. Their emails fail, and
    go once those days have been removed and added again."""
    member, days = "roster", range(FULL_DIAGRAM)
    call("PUT", f"/crew/{member}", {"name": "Di", "email": "di@example.com"}, token)
    duties = [{"id": duty_id(member, day), **times(day)} for day in days]
    call("POST", f"/crew/{member}/duties", {"duties": duties[::2]}, token, expect=[204])
    shifts = [{"duty": duty_id(member, day), **times(day, "23:00")} for day in days[::2]]
    groups = [[shift] for shift in shifts] if ALL_FULL else [shifts]
    ids = [call("POST", "/amendments", {"title": "Works", "shifts": group}, token)["id"] for group in groups]

    def add(between):
        began = time.monotonic()
        rests = call("POST", f"/crew/{member}/duties", {"duties": between}, token)["short_rests"]
        print(f"adding {len(rests)} short rests took {time.monotonic() - began:.1f} s", flush=True)
        assert len(rests) == len(shifts) and len({rest["notice_id"] for rest in rests}) == len(ids)
        await_emails(token)

    refused.add("di@example.com")
    add(duties[1::2])
    refused.clear()
    for duty in duties[1::2]:
        call("DELETE", f"/duties/{duty['id']}", token=token)
    add([{**duty, "sign_on": duty["sign_on"].replace("T08", "T07")} for duty in duties[1::2]])
    [notice] = call("GET", f"/amendments/{ids[0]}", token=token)["notices"]
    assert [rest["next"]["new_times"]["sign_on"][11:13] for rest in notice["rests"]] == [
        hour for hour in ("08", "07") for _ in groups[0]
    ]
    assert sorted(about for about, address in taken if address == "di@example.com") == ids


def cover(token, duty):
    """Returns the ids on all of the pages."""
    ids, after, slowest = [], "", 0
    while after is not None:
        began = time.monotonic()
        page = call("GET", f"/duties/{duty}/cover?after={after}", token=token)
        slowest = max(slowest, time.monotonic() - began)
        ids += [member["id"] for member in page["items"]]
        after = page.get("next")
    print(f"the slowest page of {len(ids)} crew for cover took {slowest:.2f} s", flush=True)
    assert slowest < 1 or ALL_FULL
    return ids


def find_cover(token):
    assert cover(token, duty_id(1, 10)) == []

    # Nobody else works on this day, so it's left to who has room.
    call("PUT", "/crew/late", {"name": "Ed", "email": "ed@example.com"}, token)
    call("POST", "/crew/late/duties", {"duties": [{"id": "late", **times(FULL_DIAGRAM + 1)}]}, token)
    with_room = [str(member) for member in range(CREW) if days_of(member) < FULL_DIAGRAM]
    assert sorted(cover(token, "late")) == sorted(with_room)


def hand_over_most(token, supersedes):
    """Each crew member hands a duty to the next. Then those are canceled, and then brought back."""
    members = range(CREW)
    shifts = [
        {"duty": duty_id(member, 10), "crew": str((member + 1) % CREW), **times(10, "23:00")}
        for member in members
    ]
    assert load(token, shifts, supersedes, expect=[409])["code"] == "diagram_full"
    for member in members:
        if days_of(member) == FULL_DIAGRAM:
            call("DELETE", f"/duties/{duty_id(member, FULL_DIAGRAM - 1)}", token=token)

    handed = load(token, shifts, supersedes)
    assert [notice["rests"][0]["last"]["old_times"] for notice in handed["notices"]] == [None] * CREW
    await_emails(token)
    assert len(addresses(handed)) == CREW
    assert [duty["crew_id"] for duty in call("GET", "/crew/0", token=token)["away"]] == ["1"]

    untimed = [{"duty": shift["duty"], "crew": shift["crew"]} for shift in shifts]
    assert load(token, untimed, handed["id"], expect=[409])["code"] == "times_needed"

    canceled = load(token, [{"duty": shift["duty"], "canceled": True} for shift in shifts], handed["id"])
    assert not canceled["notices"] and len(cover(token, duty_id(1, 10))) == CREW + 1
    assert not load(token, [], canceled["id"])["notices"]
    assert call("GET", "/crew/0", token=token)["away"] == []


def remove_crew(token):
    """Removes the fullest diagrams, and others, through both copies while their emails are going out."""

    def remove(member, copy):
        began = time.monotonic()
        call("DELETE", f"/crew/{member}", token=token, copy=copy, expect=[204])
        return time.monotonic() - began

    warned = range(200)
    loaded = amend(token, [(member, 0) for member in warned], "22:00")

    # The emails start at the other end, so the two meet.
    leavers = [str(member) for member in reversed(warned[::2])] + ["roster"]
    with concurrent.futures.ThreadPoolExecutor(2) as pool:
        slowest = max(pool.map(remove, leavers, [at % 2 for at in range(len(leavers))]))
    print(f"the slowest of {len(leavers)} removals took {slowest:.2f} s", flush=True)

    report = call("GET", f"/amendments/{loaded['id']}", token=token)
    assert report["shifts"] == loaded["shifts"] and len(report["notices"]) == len(warned)
    statuses = {notice["crew_id"]: notice["status"] for notice in report["notices"]}
    stopped = {member for member in leavers[:-1] if statuses[member] not in ("sending", "sent")}
    assert {statuses[member] for member in stopped} == {"not_needed"}
    await_emails(token)
    assert addresses(loaded) == {f"{member}@example.com" for member in statuses if member not in stopped}

    assert not set(cover(token, "late")) & set(leavers)
    assert not load(token, [], loaded["id"])["notices"]


def main():
    """The scenes share one roster, which is slow to build, so each begins where the last left off."""
    with two_servers() as token:
        add_crew(token)
        exceed_limits(token)
        current = supersede_while_sending(token)
        current = send_longest_email(token, supersedes=current)
        add_between_shifts(token)
        find_cover(token)
        hand_over_most(token, supersedes=current)
        remove_crew(token)
        assert max(collections.Counter(taken).values()) == 1, "someone had an email twice"


main()
