# Reviews

## 2027-01-07, at 6c8f807

**No bug found.** All of this ran against the built server, with Postgres and a scripted SMTP relay.

- 7,200 random steps over both changes of clocks: adding and removing duties and crew, shifting, handing over, canceling and superseding. Refusals, diagrams and cover matched a separate model. No shrunk rest went unreported, and nobody had two emails for one amendment.
- Odd times, names, titles, addresses, paths and paging, misspelled fields, repeated idempotency keys, and a disabled planner.
- Superseding, removing a crew member and bringing them back in the middle of an email, and a lost reply. Seven kinds of refusal by the relay held up good addresses by under 3 s. Killing the server during 200 emails left 195 `sent` and 5 `unconfirmed`, with one copy each.
- Removals racing with hand-overs and added duties.
- Two servers, with 2,000 crew and a year's roster. Loading or superseding 2,000 shifts took under 5 s. Of 286 crew removed while the emails went out, none had one afterwards.

### For the owner to decide

Each of these was seen. They follow NOTES.md or aren't ruled out by it, but could hurt someone. The worst is first. Unless it says otherwise, Ann works A1 on 1 June and A2 on 2 June, both 08:00 to 16:00, and amendment 1 moves A1 to 14:00 to 22:00.

1. **Correcting a duty can cancel the only warning.** While Ann's email is waiting, remove A2, and a few seconds later add it again from 07:00. She has 9 hours of rest and is never emailed: her notice is `not_needed`, and the reply's `notice_id` is null. That null is all that tells the planner to call her. Should a notice that sent nothing be queued again?
2. **A leaver who once covered a duty can't be removed without rewriting the past.** Hand one of Bo's duties in June 2026 to Cy. Removing Cy gets 409 `handed_over`, where the ticket says 204. Withdrawing that amendment lets Cy go, but Bo's diagram then shows him working the duty, and he's emailed about a short rest of last June that he never had. This is the open question in NOTES.md.
3. **An email can call a moved duty "Unchanged".** Amendment 1 instead moves A1 to 12:00 to 20:00, which leaves 12 hours and sends nothing. Amendment 2 moves A2 to 06:00. Ann's only email says that A1 is "Unchanged" at 12:00 to 20:00, though her plan says 08:00.
4. **No all-clear follows an email.** Once Ann has hers, supersede amendment 1 with one that moves A1 to 06:00 to 12:00. She's sent nothing, so the last that she heard is a sign-on 8 hours too late.
5. **Reusing an id changes the record of who was warned.** Remove Ann Lee after her email is sent, and save her id as Zed Fox. Amendment 1 then shows its notice as `sent` to Zed Fox, and her name is gone.
6. **A corrected address misses an email that has begun.** Change Ann's address while the relay is taking her email, before its last check. It goes to the old address and shows as `sent`, so it can't be retried.

## 2027-01-07, at 345fe55

**No bug found.** This looked where the review above didn't, again on the built server with Postgres and a scripted relay.

- Upgrading a database from each of four earlier releases, with emails sent and waiting. Amendments, sessions and idempotency keys carried over, and each email went once. The older release then refused to start.
- Twelve other time zones around their changes of clocks in 2027 and 2040, against Python's. Ten matched. Havana in 2027 and Casablanca didn't, which I put down to the program's zone data being newer (2026f against 2025b), but couldn't confirm. Also changing `TIME_ZONE` and `MINIMUM_REST` while an email waits.
- The emails themselves, with accents, emoji, quotes, header-like text and 200 characters in names and titles, and with international addresses.
- Cutting 294 database connections at random during 300 loads that were repeated with their keys. That left 300 amendments, and one email for each. Also SIGTERM while sending, freezing one of two servers past its lease, and the three days running out, followed by a retry.
- Many bad addresses among good ones. Ten that hung held up the good ones for a minute, and 1,000 full mailboxes for 87 s. With up to 100 bad ones, another amendment's email went within 0.1 s.
- slow/full_diagrams.sh passes, with loads of about 5 s. On its four million duties, a load that was killed saved nothing, and one whose caller hung up and repeated it was saved once.
- Planners' accounts: names that differ only in case or are addresses, restarting after a new password, and two planners using one idempotency key.

### For the owner to decide

Each of these was seen, and none breaks NOTES.md. The worst is first. Ann and amendment 1 are as above.

1. **Handing over a shifted duty undoes its shift.** Cover for A1 goes by 14:00 to 22:00, so it offers Bo, who signs off at 02:00 that day, with 720 minutes. Supersede amendment 1 with `{"duty":"A1","crew":"Bo"}`, which has no times, like README.md's example. Bo gets A1 at 08:00 to 16:00, with 360 minutes, and a notice. If he has no other duty, there's no notice, and the reply shows no times, so nothing says that A1 has moved by six hours. Should a hand-over with no times be refused while the duty has other times?
2. **An admin can never be shut out.** Restart with a new `ADMIN_NAME`, as you would once the admin has left. The new admin gets 403 `outranked` for disabling the old one, whose token still reads the crew list and adds planners. Restarting under the old name doesn't help either, since `ADMIN_PASSWORD` is ignored once that admin exists.
3. **A waiting email can leave out the worst rest.** Amendment 1 also moves A5, on 5 June, to end at 22:00. With the relay down, add A6 at 02:00 on the 6th. The reply has 240 minutes and a null `notice_id`. The email that goes later lists only the 10 hours after A1, and the amendment never shows the 4 hours.
4. **Raising the minimum doesn't reach current amendments.** Load amendment 1 under `11h`, before Ann has A2, and restart under `12h`. Adding A2 at 09:00 gets 204 and no notice, though the shift leaves her 11 hours, and her diagram marks that as short.
5. **A refused address can look like one that's waiting.** If the relay answers Ann's with `554 5.7.1`, her notice stays `queued`, and isn't listed as `failed`. By README.md that lasts three days, which may be after the duty. No reply gives the reason, or how long it has waited.
6. **A planner who forgets their password, or is disabled by mistake, loses their name.** No route resets or enables them, and adding the name again gets 409 `taken`.
7. **Changes that wait their turn can hold up everything else.** On the full diagrams, send six loads of 1,900 shifts and 20 small additions at once. Reading a diagram took 29 s, emails stopped for as long, and all 20 additions got 503. Nothing was lost.
